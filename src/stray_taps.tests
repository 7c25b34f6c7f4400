// Taps on a phone's checklist, just after someone else has changed it. These need Chromium.
import test_tabs { BoundingBox, BrowserTab, becomes_true, css }
import server/scenarios { wait }
import ../share/prices { Dollars }
import ./group { Group, Worker, small_group, worker_at }
import ./main { play }
import ./products
import ./round_scenes { confirmed }
import ./state { Details }

with scenarios, test_tabs

const names: List<Text> = ["Apples", "Bagels", "Cheddar", "Dates", "Eggs", "Flour"]
const bagels_label = "Confirm $3.50 label for Bagels"

// The screen is Ann's. `ids` go with `names`.
data Scene { group: Group, ann: Worker, bo: Worker, ids: List<Text>, tab: BrowserTab }

// Six products from $2.00 to $7.00 each go up by $0.50, and Apples has only its register left.
fn Scene.new() -> Scene {
  group = small_group()
  (ann, bo) = (worker_at(group.harbor, "ann"), worker_at(group.harbor, "bo"))
  var ids = List<Text>()
  for i, name in names {
    details = Details { name, code: name }
    ids.push(group.admin.send(Server.products.add(details, Dollars.units(200 + 100 * i))))
    _ = group.announce(ids[i], Dollars.units(250 + 100 * i))
  }

  bo.confirm(ids[0], :label, 1)
  tab = ann.client.open_tab("/")
  tab.resize(390, 844)
  tab.scroll_by(css("h1"), 0.0, 400.0)
  wait(1s)
  Scene { group, ann, bo, ids, tab }
}

// Touches a point of the window, whatever is there.
fn Scene.tap_at(self, x: F64, y: F64) {
  page = @tab.bounding_box(css("body"))
  @tab.finger_down(css("body"), x - page.x, y - page.y)
  @tab.finger_up()
}

fn Scene.by_ann(self) -> List<Text> { confirmed(@ann).filter(it => it.ends_with("by ann")) }

fn Scene.was_told(self) -> Bool { @tab.screen().contains("so nothing was done") }

test "a tap for Bagels isn't recorded for Cheddar when a colleague finishes the line above" {
  set_time_limit(3m)
  play(() => {
    scene = Scene()
    button = scene.tab.bounding_box(bagels_label)
    scene.bo.confirm(scene.ids[0], :register, 1)
    expect becomes_true(3s, () => not scene.tab.is_visible("Apples"))
    wait(each(100ms, 800ms, 1500ms))
    scene.tap_at(button.x + button.width / 2.0, button.y + each(button.height / 2.0, -3.0))
    expect scene.by_ann() == [] and scene.was_told()

    wait(3s)
    scene.tab.tap(bagels_label)
    expect scene.by_ann() == ["Bagels label 3.50 by ann"]
  })
}
