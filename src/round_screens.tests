// The ticket's cases about rounds, through the page.
import test_tabs { BrowserTab, css }
import server/scenarios { wait }
import ../share/prices { Place }
import ../share/round_kinds { Kind }
import ./group { Worker }
import ./main { play }
import ./round_scenes { Week, counts, finish_round, rows_of, start_round }

with scenarios, test_tabs

const all_clear = "Every label and register is up to date."
const answer_first = "Answer each question about an earlier price before you start a round."

fn start_button(kind: Kind) -> Text { "Start a round: {kind.title}" }

fn shown_counts(tab: BrowserTab) -> List<Text> { tab.texts(css(".offers .count")) }

fn column(tab: BrowserTab, class: Str) -> List<Text> { tab.texts(css(".round-sheet td.{class}")) }

fn open_round(worker: Worker, number: Int) -> BrowserTab {
  worker.client.open_tab("/stores/{worker.store_id}/rounds/{number}")
}

// ## Starting

test "a worker starts a round for one aisle, whatever is searched for, and is taken to its sheet" {
  play(() => {
    week = Week()
    week.announce(5.50, 3.50, 9.50)
    tab = week.ann.client.open_tab("/")
    expect tab.texts(css(".offers option")) == ["All aisles", "Dairy (2)", "Pantry (1)"]
    expect tab.is_disabled(start_button(:lower_registers))
    tab.type("Find a product", "milk")
    tab.type("Aisle", "Dairy (2)")
    tab.click(start_button(:change_labels))
    expect tab.address() == "/stores/{week.group.harbor}/rounds/1"
    expect tab.texts(css("h1")) == ["Round 1: Change labels, Dairy"]
    expect column(tab, "aisle") == ["Dairy", "Dairy"] and column(tab, "code") == ["303", "041303"]
    expect column(tab, "name") == ["Butter", "Milk"]
    expect column(tab, "was") == ["$5.00", "$3.00"] and column(tab, "put-up") == ["$5.50", "$3.50"]
  })
}

test "a checklist links to its open rounds, and a line in one keeps its own steps" {
  play(() => {
    week = Week()
    Week { group, ann, bo, .. } = copy week
    week.announce(5.50, 3.50, 9.50)
    _ = (start_round(ann, :change_labels, "Dairy"), start_round(bo, :change_labels))
    _ = finish_round(ann, 1, [group.milk])
    tab = ann.client.open_tab("/")
    expect shown_counts(tab) == ["0", "1", "1"]
    expect tab.texts(css(".open-rounds a")) == ["Round 2: Change labels"]
    expect tab.count(css(".in-round")) == 1
      and tab.texts(css("[aria-label=Coffee] .in-round")) == ["In round 2"]

    tab.click("Confirm $9.50 label for Coffee")
    expect shown_counts(tab) == ["0", "1", "1"]
    tab.click("Round 2: Change labels")
    expect column(tab, "name") == ["Coffee"]
  })
}

test "an aisle that a colleague takes doesn't turn into all aisles" {
  play(() => {
    week = Week()
    week.announce(5.50, 3.50, 9.50)
    tab = week.ann.client.open_tab("/")
    tab.type("Aisle", "Dairy (2)")
    _ = start_round(week.bo, :change_labels, "Dairy")
    wait(3s)
    expect tab.is_disabled(start_button(:change_labels))
    tab.type("Aisle", "All aisles")
    tab.click(start_button(:change_labels))
    expect column(tab, "name") == ["Coffee"]
  })
}

test "a worker answers the question about an earlier price before starting a round" {
  play(() => {
    Week { group, ann, .. } = Week()
    _ = group.announce(group.milk, 2.50)
    tab = ann.client.open_tab("/")
    _ = group.announce(group.milk, 3.50)
    wait(3s)
    tab.type("Find a product", "coffee")
    expect tab.is_visible(answer_first) and tab.is_disabled(start_button(:change_labels))
    tab.type("Find a product", "")
    tab.click("Go on to the new price for Milk")
    expect not tab.is_visible(answer_first)
    tab.click(start_button(:change_labels))
    expect column(tab, "put-up") == ["$3.50"]
  })
}

test "a question that comes while a round is being started isn't lost" {
  play(() => {
    Week { group, ann, .. } = Week()
    _ = group.announce(group.milk, 4.00)
    tab = ann.client.open_tab("/")
    tab.set_network(:offline)
    _ = group.announce(group.milk, 3.50)
    tab.click(start_button(:change_labels))
    tab.set_network(:ok)
    wait(10s)
    expect tab.is_visible("The price changed from $4.00 to $3.50 while this was open.")
    expect tab.texts(css(".open-rounds a")) == ["Round 1: Change labels"]
  })
}

test "there's no all-clear while a round is open" {
  play(() => {
    Week { group, ann, .. } = Week()
    raise = group.announce(group.milk, 3.50)
    _ = start_round(ann, :change_labels)
    for place in Place.all { ann.confirm(group.milk, place, raise) }
    tab = ann.client.open_tab("/")
    expect not tab.is_visible(all_clear) and tab.is_visible("Round 1: Change labels")
    _ = finish_round(ann, 1, [])
    wait(3s)
    expect tab.is_visible(all_clear)
  })
}
