// Keeps track of the prices that colleagues announce while a pasted list is being reviewed.
import ../../src/lines { Announced }
import ../../src/price_list { PlannedRow }

// Only `update` gives a review other rows, so a newer price can't get into them unnoticed.
pub type Review {
  pub readonly rows: List<PlannedRow> = [],
  pub readonly changed: List<PlannedRow> = [],  // Those whose product has had a price meanwhile.

  // By code. A row that's edited out stays here, since it may be put back.
  last_seen: Map<Text, Announced?> = Map(),
}

pub fn Review.new() -> Review { Review {} }

// Takes the server's latest plan, after a stop or an edit.
pub fn Review.update(edit self, take rows: List<PlannedRow>) {
  @changed = rows.filter(row => {
    row.latest is not none and @last_seen.get(row.code) is some(seen) and seen != row.latest
  })

  for row in rows { @last_seen[row.code] = row.latest }
  @rows = rows
}
