// Drops a tap that lands where someone else's change has just moved a checklist's buttons. Stet's
// own guard against that lasts for 0.7 s, and misses many taps.
import browser
import router
import widgets/toasts
import ../../src/checklist { Checklist }
import ../../src/lines { Line }
import ../../src/sheets { Summary }
import ./own_presses

const guarded_time = 2s

// A phone takes a tap that's this many pixels from a button for a tap on it.
const reach = 16.0

// When lines change above the window, the page keeps its place only to within this many pixels.
const drift = 2.0

// All that decides where a checklist's buttons are. A press changes only the lines.
data Contents { top: Top, lines: List<Line> }

// What's drawn above the lines.
data Top { store: Text, is_closed: Bool, open_rounds: List<Summary> }

// This outlasts the view, since after Back the screen starts over if its list has changed.
var drawn: Contents? = none

task forget_on_leaving {
  restart on router.segments()

  @drawn = none
}

// `asked` has the products that have left the list and still have a question. This draws nothing.
pub view TapGuard(list: Checklist, asked: List<Line>) {
  // Where a control has come or gone, for each change of the last two seconds.
  var unsettled: List<List<Area>> = []
  var did_touch_unsettled = false

  task watch_list {
    restart on list, asked

    now = Contents {
      top: Top { store: list.store, is_closed: list.is_closed, open_rounds: list.open_rounds },
      lines: list.lines + asked,
    }

    if @drawn is some(was)
        and (was.top != now.top or not own_presses.account_for(was.lines, now.lines)) {
      guard_what_moves()
    }

    @drawn = now
  }

  action guard_what_moves() {
    overlap if running

    before = controls_in_sight()
    await next_draw()
    after = controls_in_sight()
    moved =
      before.filter(it => not it.is_among(after)) + after.filter(it => not it.is_among(before))
    @unsettled.push(moved.map(it => it.area))
    await sleep(guarded_time)
    _ = @unsettled.remove(0)
  }

  fn is_unsettled(event: browser.PointerEvent) -> Bool {
    @unsettled.any(areas => areas.any(area => area.is_near(event.client_x, event.client_y)))
  }

  task watch_taps {
    window.on_pointerdown(event => { @did_touch_unsettled = is_unsettled(event) }, capture: true)

    window.on_click(event => {
      // A key presses what has the focus, wherever that has gone, and a dialog doesn't move.
      if event.detail == 0 or document.query_selector("dialog[open]") is not none { return }
      if not @did_touch_unsettled and not is_unsettled(event) { return }
      event.prevent_default()
      event.stop_propagation()
      toasts.show("The list moved just as you pressed, so nothing was done.", kind: :warning)
    }, capture: true)
  }
}

// In pixels from the window's top left corner.
data Area { left: F64, top: F64, right: F64, bottom: F64 }

fn Area.of(element: Element) -> Area {
  box = element.get_bounding_client_rect()
  Area { left: box.left, top: box.top, right: box.right, bottom: box.bottom }
}

fn Area.is_at(self, other: Area) -> Bool {
  shifts = [@left - other.left, @top - other.top, @right - other.right, @bottom - other.bottom]
  shifts.all(shift => shift.abs() < drift)
}

fn Area.is_near(self, x: F64, y: F64) -> Bool {
  @left - reach <= x <= @right + reach and @top - reach <= y <= @bottom + reach
}

// A button's `text` has the price that it records, so one whose price changes counts as another.
data Control { element: Element, text: Text?, area: Area }

fn Control.is_among(self, controls: [Control]) -> Bool {
  controls.any(it => it.element == @element and it.text == @text and it.area.is_at(@area))
}

fn controls_in_sight() -> List<Control> {
  var found = document.query_selector_all(":is(main, dialog) :is(a, button):not(.line *)")
  for line in document.query_selector_all(".line") {
    area = Area.of(line)
    if area.top > F64(window.inner_height) { break }
    if area.bottom >= 0.0 { found.append(line.query_selector_all("a, button")) }
  }

  found.map(element => Control { element, text: element.text_content, area: Area.of(element) })
}
