// What a pasted list's review keeps and shows between the first Review and the last Announce.
import test_tabs { BrowserTab, css }
import server/scenarios
import ../share/prices { Dollars }
import ./checklist
import ./group { small_group, worker_at }
import ./main { play }
import ./people { invited }

with scenarios, test_tabs

const due_field = "Stores finish by"
const note_field = "Note for the stores (optional)"

// A scene starts on March 1.
const usual_due = "2027-03-02T17:00"

fn review(tab: BrowserTab, text: Str) {
  tab.type("Rows from a spreadsheet", text)
  tab.click("Review")
}

fn edit_to(tab: BrowserTab, text: Str) {
  tab.click("Edit the list")
  review(tab, text)
}

fn terms(tab: BrowserTab) -> (Text, Text) { (tab.value(due_field), tab.value(note_field)) }

// ## The deadline and the note

test "the deadline and the note last while the list is edited, and no longer" {
  play(() => {
    group = small_group()
    tab = invited("pat", :pricing).0.open_tab("/products/paste")
    review(tab, "101,3.95")
    tab.type(due_field, "2027-03-25T09:00")
    tab.type(note_field, "Use the yellow labels")
    edit_to(tab, "101,oops")
    edit_to(tab, "101,3.59")
    expect terms(tab) == ("2027-03-25T09:00", "Use the yellow labels")

    tab.click("Announce")
    list = worker_at(group.harbor, "ann").client.open_tab("/")
    expect list.texts(css(".line :is(.situation span, .note, .next button)"))
      == ["Due Mar 25, 9:00 AM", "Use the yellow labels", "Confirm $3.59"]

    tab.click("Paste a price list")
    review(tab, "202,8.00")
    expect terms(tab) == (usual_due, "")
  })
}

// All that can take the fields off the screen, or stop the list, between setting them and sending.
type Detour = edit_rows | edit_to_a_problem | be_stopped | be_stopped_by_a_problem

data Pass { sets_due: Bool, sets_note: Bool, detour: Detour }

test "a list goes out with the last deadline and note that were set" (passes: [Pass; 3]) {
  set_time_limit(2m)
  play(() => {
    group = small_group()
    tab = group.admin.open_tab("/products/paste")
    review(tab, "101,3.50")
    var due: Text = usual_due, note = ""
    for i, pass in passes {
      if pass.sets_due {
        due = "2027-03-1{i}T09:00"
        tab.type(due_field, due)
      }

      if pass.sets_note {
        note = "Note {i}"
        tab.type(note_field, note)
      }

      match pass.detour {
        :edit_rows => edit_to(tab, "101,3.5{i}")
        :edit_to_a_problem => for text in ["101,oops", "101,3.50"] { edit_to(tab, text) }
        :be_stopped => {
          _ = group.announce(group.milk, Dollars.units(400 + i))
          tab.click("Announce")
        }
        :be_stopped_by_a_problem => {
          group.set_discontinued(group.milk, true)
          tab.click("Announce")
          group.set_discontinued(group.milk, false)
          edit_to(tab, "101,3.50")
        }
      }

      expect terms(tab) == (due, note)
    }

    tab.click("Announce")
    line = copy group.admin.send(Server.checklist.of_store(group.harbor)).lines[0]
    expect "{line.due}".starts_with(due) and line.note == note and line.latest.price < 4.00
  })
}
