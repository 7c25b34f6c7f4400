// What a pasted list's review keeps and shows between the first Review and the last Announce.
import test_tabs { BrowserTab, css }
import server/scenarios
import ./group { small_group, worker_at }
import ./main { play }
import ./people { invited }

with scenarios, test_tabs

const due_field = "Stores finish by"
const note_field = "Note for the stores (optional)"

// A scene starts on March 1.
const usual_due = "2027-03-02T17:00"

fn review(tab: BrowserTab, text: Str) {
  tab.type("Rows from a spreadsheet", text)
  tab.click("Review")
}

fn edit_to(tab: BrowserTab, text: Str) {
  tab.click("Edit the list")
  review(tab, text)
}

fn terms(tab: BrowserTab) -> (Text, Text) { (tab.value(due_field), tab.value(note_field)) }

// ## The deadline and the note

test "the deadline and the note last while the list is edited, and no longer" {
  play(() => {
    group = small_group()
    tab = invited("pat", :pricing).0.open_tab("/products/paste")
    review(tab, "101,3.95")
    tab.type(due_field, "2027-03-25T09:00")
    tab.type(note_field, "Use the yellow labels")
    edit_to(tab, "101,oops")
    edit_to(tab, "101,3.59")
    expect terms(tab) == ("2027-03-25T09:00", "Use the yellow labels")

    tab.click("Announce")
    list = worker_at(group.harbor, "ann").client.open_tab("/")
    expect list.texts(css(".line :is(.situation span, .note, .next button)"))
      == ["Due Mar 25, 9:00 AM", "Use the yellow labels", "Confirm $3.59"]

    tab.click("Paste a price list")
    review(tab, "202,8.00")
    expect terms(tab) == (usual_due, "")
  })
}
