// Keeps track of the prices that colleagues announce while a pasted list is being reviewed.
import ../../src/price_list { KnownProduct, PlannedRow }

// Only `update` gives a review other rows, so a newer price can't get into them unnoticed.
pub type Review {
  pub readonly rows: List<PlannedRow> = [],
  pub readonly changed: List<PlannedRow> = [],  // Those whose product has had a price meanwhile.

  // By product id, the number of the announcement that was latest at the first Review, or that has
  // been in `changed` since. A product that was added meanwhile has none until then.
  settled: Map<Text, Int>,
}

pub fn Review.new(take latest_numbers: Map<Text, Int>) -> Review {
  Review { settled: latest_numbers }
}

spec fn Review.has_settled(self, product: KnownProduct) -> Bool {
  @settled.get(product.id) is some(number) and number >= product.latest.number
}

spec fn Review.names(self, id: Str, number: Int?) -> Bool {
  any row in @changed {
    row.product is some(it) and it.id == id and it.latest.number == number
  }
}

// Takes the server's latest plan, after a stop or an edit.
pub fn Review.update(edit self, take rows: List<PlannedRow>) {
  // Every price in the list is settled by this, and none is settled without being named.
  claim @rows == old rows and every row in @rows {
    if row.product is some(it) { @has_settled(it) }
  }

  claim every id: Text {
    @settled.get(id) == (old @settled).get(id) or @names(id, @settled.get(id))
  }

  // Nothing else is named.
  claim every row in @changed {
    @rows.has(row) and row.product is some(it) and not (old self).has_settled(it)
  }

  @changed = []
  for row in rows {
    KnownProduct { id, latest } = row.product else continue
    if @settled.get(id) is some(number) and number >= latest.number { continue }
    @settled[id] = latest.number
    @changed.push(row)
  }

  @rows = rows
}
