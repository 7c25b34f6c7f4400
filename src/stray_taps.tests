// Taps on a phone's checklist, just after someone else has changed it. These need Chromium.
import test_tabs { BoundingBox, BrowserTab, becomes_true, css }
import server/scenarios { wait }
import ../share/prices { Dollars, Place }
import ./group { Group, Worker, small_group, worker_at }
import ./main { play }
import ./products
import ./round_scenes { start_round }
import ./screens { go_down_to, phone_of }
import ./state { Details }

with scenarios, test_tabs

const names: List<Text> = ["Apples", "Bagels", "Cheddar", "Dates", "Eggs", "Flour"]
const bagels_label = "Confirm $3.50 label for Bagels"

// The screen is Ann's. `ids` are in the checklist's order.
data Scene { group: Group, ann: Worker, bo: Worker, ids: List<Text>, tab: BrowserTab }

// Six products from $2.00 to $7.00 each go up by $0.50, and Apples has only its register left.
fn Scene.new() -> Scene {
  group = small_group()
  (ann, bo) = (worker_at(group.harbor, "ann"), worker_at(group.harbor, "bo"))
  var ids = List<Text>()
  for i, name in names {
    details = Details { name, code: name }
    ids.push(group.admin.send(Server.products.add(details, Dollars.units(200 + 100 * i))))
    _ = group.announce(ids[i], Dollars.units(250 + 100 * i))
  }

  bo.confirm(ids[0], :label, 1)
  tab = phone_of(ann)
  tab.scroll_by(css("h1"), 0.0, 400.0)
  wait(1s)
  Scene { group, ann, bo, ids, tab }
}

// Touches a point of the window, whatever is there.
fn Scene.tap_at(self, x: F64, y: F64) {
  page = @tab.bounding_box(css("body"))
  @tab.finger_down(css("body"), x - page.x, y - page.y)
  @tab.finger_up()
}

fn Scene.by_ann(self) -> List<Text> { @ann.confirmed().filter(it => it.ends_with("by ann")) }

fn Scene.was_told(self) -> Bool { @tab.screen().contains("so nothing was done") }

test "a tap for Bagels isn't recorded for Cheddar when a colleague finishes the line above" {
  set_time_limit(3m)
  play(() => {
    scene = Scene()
    button = scene.tab.bounding_box(bagels_label)
    scene.bo.confirm(scene.ids[0], :register, 1)
    expect becomes_true(3s, () => not scene.tab.is_visible("Apples"))
    wait(each(100ms, 800ms, 1500ms))
    scene.tap_at(button.x + button.width / 2.0, button.y + each(button.height / 2.0, -3.0))
    expect scene.by_ann() == [] and scene.was_told()

    wait(3s)
    scene.tab.tap(bagels_label)
    expect scene.by_ann() == ["Bagels label 3.50 by ann"]
  })
}

// What someone else can do to a checklist. Each is to one product, where it needs one.
type Deed =
  | finish
  | do_one_step
  | overcharge
  | mark
  | announce
  | discontinue
  | start_a_round
  | close

fn Scene.suffer(self, deed: Deed, id: Str) {
  match deed {
    :finish => for place in Place.all { @bo.confirm(id, place, 1) }
    :do_one_step => @bo.confirm(id, :label, 1)
    :overcharge => for (place, number) in [(Place.label, 0), (Place.register, 1)] {
      @bo.confirm(id, place, number)
    }
    :mark => @bo.mark(id)
    :announce => _ = @group.announce(id, 9.99)
    :discontinue => @group.set_discontinued(id, true)
    :start_a_round => _ = start_round(@bo, :change_labels)
    :close => @group.set_closed(@group.harbor, true)
  }
}

type Position = Int where 0 <= it < 6

// The page is scrolled to its top, its middle or its end, where it can't keep its place.
table Scroll | by: F64 {
  top        | -350.0
  middle     | 300.0
  end        | 4000.0
}

test "whatever a colleague does, a tap records what was under it, or nothing and says so" (
  deed: Deed,
  product: Position,
  aim: Position,
  scroll: Scroll,
  is_at_edge: Bool,
  is_late: Bool,
) {
  set_time_limit(5m)
  play(() => {
    scene = Scene()
    scene.tab.scroll_by(css("html"), 0.0, scroll.by)
    wait(1s)

    // Each of these is a next step, so it asks nothing.
    var in_sight = List<(Text, BoundingBox)>()
    for i, box in scene.tab.bounding_boxes(css(".next button")) {
      step = "{names[i]} {if i == 0 { "register" } else { "label" }} {i + 2}.50 by ann"
      if 80.0 < box.y and box.y + box.height < 840.0 { in_sight.push((step, box)) }
    }

    (step, box) = copy in_sight[aim % in_sight.size]
    scene.suffer(deed, scene.ids[product])
    wait(if is_late { 1900ms } else { 800ms })
    scene.tap_at(box.x + box.width / 2.0, box.y + if is_at_edge { 1.0 } else { box.height / 2.0 })
    expect scene.by_ann() == if scene.was_told() { [] } else { [step] }
    expect scene.tab.address() == "/" and scene.tab.count(css("dialog")) == 0
  })
}

// Taps the middle of where a button is now, once `meanwhile` has happened.
fn Scene.tap_after(self, button: Str, meanwhile: fn()) {
  box = @tab.bounding_box(button)
  meanwhile()
  @tap_at(box.x + box.width / 2.0, box.y + box.height / 2.0)
}

test "a worker's own presses aren't slowed, even where each moves the next under their finger" {
  set_time_limit(2m)
  play(() => {
    scene = Scene()
    for button in [
      "Confirm $2.50 register for Apples",
      bagels_label,
      "Confirm $3.50 register for Bagels",
      "Mark as not stocked here: Cheddar",
      "Mark it",
      "Confirm $5.50 label for Dates",
    ] {
      scene.tab.tap(button)
      wait(600ms)  // Anything quicker may be the rest of a double tap.
    }

    expect not scene.was_told()
      and scene.by_ann() == [
        "Apples register 2.50 by ann",
        "Bagels label 3.50 by ann",
        "Bagels register 3.50 by ann",
        "Dates label 5.50 by ann",
      ]
  })
}

test "nor are they by a worker's answers about earlier prices" {
  set_time_limit(2m)
  play(() => {
    scene = Scene()
    for id in scene.ids[1..=3] { scene.suffer(:announce, id) }
    for id in scene.ids[1..=2] { scene.suffer(:discontinue, id) }
    wait(3s)
    for button in [
      "Go on to the new price for Bagels",
      "The label is at $4.50 for Cheddar",
      "The register is at $4.50 for Cheddar",
      "Confirm $2.50 register for Apples",
      "Go on to the new price for Dates",
      "Confirm $9.99 label for Dates",
    ] {
      scene.tab.tap(button)
      wait(600ms)
    }

    expect not scene.was_told() and scene.by_ann().size == 4
  })
}

test "a colleague's work doesn't slow a tap on a button that it hasn't moved" {
  set_time_limit(2m)
  play(() => {
    scene = Scene()
    scene.tap_after(bagels_label, () => {
      scene.suffer(:finish, scene.ids[each(2, 5)])
      wait(800ms)
    })

    expect not scene.was_told() and scene.by_ann() == ["Bagels label 3.50 by ann"]
  })
}

test "a colleague's change isn't taken for the worker's own when the two arrive together" {
  set_time_limit(2m)
  play(() => {
    scene = Scene()
    scene.tap_after("Confirm $3.50 register for Bagels", () => {
      scene.tab.set_network(:late_request(1s))
      scene.tab.tap(bagels_label)
      scene.bo.confirm(scene.ids[each(0, 1)], :register, 1)
      expect becomes_true(5s, () => scene.tab.count(css(".line")) == 5)
      wait(1500ms)
    })

    expect scene.was_told() and scene.by_ann() == ["Bagels label 3.50 by ann"]
    expect scene.tab.count(css("dialog")) == 0
  })
}

test "a tap for a warning's button doesn't reach the list if a newer price has closed it" {
  set_time_limit(2m)
  play(() => {
    scene = Scene()
    scene.tab.tap("Confirm $3.50 register for Bagels")
    wait(1s)
    scene.tap_after("Record it", () => {
      scene.suffer(:announce, scene.ids[1])
      wait(1s)
    })

    expect scene.was_told() and scene.by_ann() == []
  })
}

test "a tap is dropped if the list has moved on coming back to it" {
  set_time_limit(2m)
  play(() => {
    scene = Scene()
    scene.tap_after(bagels_label, () => {
      scene.tab.tap("Bagels")
      scene.bo.confirm(scene.ids[0], :register, 1)
      wait(1s)
      scene.tab.back()
      wait(1s)
    })

    expect scene.was_told() and scene.by_ann() == []
  })
}

// ## Long checklists, of which only a part is drawn

// The products are P0001, P0002 and so on, and each goes up to $3.50.
fn Scene.long(size: Int) -> Scene {
  group = small_group()
  (ann, bo) = (worker_at(group.harbor, "ann"), worker_at(group.harbor, "bo"))
  ids = group.add_increases(size)
  Scene { tab: phone_of(ann), group, ann, bo, ids }
}

test "among 1,000 lines, a tap for P0002 isn't recorded for P0003 when the line above goes" {
  set_time_limit(5m)
  play(() => {
    scene = Scene.long(1_000)
    scene.bo.confirm(scene.ids[0], :label, 1)
    wait(3s)
    go_down_to(scene.tab, 1)
    scene.tap_after("Confirm $3.50 label for P0002", () => {
      scene.bo.confirm(scene.ids[0], :register, 1)
      expect becomes_true(3s, () => not scene.tab.is_visible("P0001"))
      wait(each(100ms, 1500ms))
    })

    expect scene.by_ann() == [] and scene.was_told()
  })
}

// Where the lines that are always drawn end, past there, and where the page can't keep its place.
table Depth | position: Int {
  seam      | 49
  beyond    | 62
  end       | 77
}

// The colleague's product is well above the window, at its top, or just under that.
table Target | offset: Int {
  far_above  | -9
  top        | 0
  second     | 1
}

test "far down a long list too, a tap records what was under it, or nothing and says so" (
  deed: Deed,
  depth: Depth,
  target: Target,
  aims_lower: Bool,
) {
  set_time_limit(5m)
  play(() => {
    scene = Scene.long(80)
    go_down_to(scene.tab, depth.position + 1)
    name = "P00{depth.position + if aims_lower { 2 } else { 1 }}"
    scene.tap_after("Confirm $3.50 label for {name}", () => {
      scene.suffer(deed, scene.ids[depth.position + target.offset])
      wait(1900ms)
    })

    expect scene.by_ann() == if scene.was_told() { [] } else { ["{name} label 3.50 by ann"] }
    expect scene.tab.address() == "/" and scene.tab.count(css("dialog")) == 0
  })
}

test "a colleague's work far above doesn't slow a tap, wherever the list has been scrolled to" (
  is_finishing: Bool,
) {
  set_time_limit(5m)
  play(() => {
    (scene, number) = (Scene.long(80), each(30, 62))
    go_down_to(scene.tab, number)

    // Each change can leave the page a different fraction of a pixel from where it was.
    for i in 0..4 {
      scene.tap_after("Confirm $3.50 label for P00{number + i}", () => {
        scene.suffer(if is_finishing { :finish } else { :do_one_step }, scene.ids[i])
        wait(1s)
      })

      expect not scene.was_told() and scene.by_ann().size == i + 1
      go_down_to(scene.tab, number + i + 1)
    }
  })
}
