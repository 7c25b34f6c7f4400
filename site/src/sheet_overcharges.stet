// The rows of a round that its sheet flags, and that its CSV asks about.
import ../../share/overcharges { Overcharge }
import ../../share/prices { Place }
import ../../src/sheets { SheetRow }

// Those whose price would start or worsen an overcharge at `place`, even if they're recorded.
pub fn overcharges_in(rows: [SheetRow], place: Place) -> List<Overcharge> {
  var found = List<Overcharge>()
  for row in rows {
    amount = row.pair.overcharge_from(place, row.price) else continue
    found.push(Overcharge { product_id: row.product_id, name: row.name, code: row.code, amount })
  }

  found
}
