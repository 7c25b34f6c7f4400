// What scenes that use the page have in common.
import test_tabs { BrowserTab, css }
import server/scenarios { wait }
import ./group { Worker }

// What a checklist says when its store has nothing left to do.
pub const all_clear = "Every label and register is up to date."

pub fn phone_of(worker: Worker) -> BrowserTab {
  tab = worker.client.open_tab("/")
  tab.resize(390, 844)
  tab
}

pub fn scroll(tab: BrowserTab, by: F64) {
  tab.scroll_by(css("html"), 0.0, by)
  wait(100ms)
}

// Goes down until a line, such as P0900 for 900, is as near the window's top as it can be. Those
// are the names that `Group.add_increases` gives.
pub fn go_down_to(tab: BrowserTab, number: Int) {
  line = css(".line[aria-label=P{number.zero_pad(4)}]")
  while tab.count(line) == 0 {
    drawn = tab.texts(css(".line h3"))
    last = drawn[drawn.size - 1][1..].to_int() else panic("each name is P and a number")
    scroll(tab, F64(number - last) * 280.0)
  }

  scroll(tab, tab.bounding_box(line).y - 70.0)
  wait(1s)
}
