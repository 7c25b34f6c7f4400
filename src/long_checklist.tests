// A checklist that's too long to draw whole. test/long_checklist.py times it. These need Chromium.
import test_tabs { BrowserTab, css }
import server/scenarios { wait }
import ./group { small_group, worker_at }
import ./main { play }
import ./screens { go_down_to, phone_of, scroll }

with scenarios, test_tabs

// Goes down to the page's end, and returns each product's name as it comes into the window.
fn names_on_the_way_down(tab: BrowserTab) -> List<Text> {
  var names = List<Text>()
  loop {
    drawn = tab.texts(css(".line h3"))
    for i, box in tab.bounding_boxes(css(".line h3")) {
      if 0.0 <= box.y <= 844.0 and not names.has(drawn[i]) { names.push(drawn[i]) }
    }

    top = tab.bounding_box(css("body")).y
    scroll(tab, 800.0)
    if tab.bounding_box(css("body")).y == top { return names }
  }
}

test "every line comes into sight in its turn, and so does every question that's left" {
  set_time_limit(5m)
  play(() => {
    group = small_group()
    ids = group.add_increases(70)
    tab = phone_of(worker_at(group.harbor, "ann"))
    tab.resize(each(390, 1200), 844)
    names = List.filled_by(70, i => "P{(i + 1).zero_pad(4)}")
    expect tab.count(css(".line")) < 70 and names_on_the_way_down(tab) == names

    group.set_closed(group.harbor, true)
    for id in ids { _ = group.announce(id, 3.75) }
    wait(3s)
    scroll(tab, tab.bounding_box(css("body")).y)
    expect tab.texts(css(".cards .badge")) == ["70"] and tab.has_text(css("h2"), "Still to answer")
    expect names_on_the_way_down(tab).sorted() == names
  })
}

test "a line that isn't drawn still asks about an earlier price, and holds back a round" {
  set_time_limit(5m)
  play(() => {
    group = small_group()
    ids = group.add_increases(1_000)
    ann = worker_at(group.harbor, "ann")
    tab = phone_of(ann)
    go_down_to(tab, 900)
    expect tab.is_visible("Confirm $3.50 label for P0900")
    scroll(tab, tab.bounding_box(css("body")).y)
    expect not tab.is_visible("P0900") and tab.is_enabled("Start a round: Change labels")

    _ = group.announce(ids[899], 3.75)
    wait(3s)
    expect tab.is_disabled("Start a round: Change labels")
    go_down_to(tab, 900)
    expect tab.texts(css(".replaced p")) == [
      "The price changed from $3.50 to $3.75 while this was open. Had you already changed anything to $3.50?",
    ]

    tab.tap("The label is at $3.50 for P0900")
    expect ann.confirmed() == ["P0900 label 3.50 by ann"]
  })
}
