// The rounds that a store could start from the lines on its checklist.
import extra/text_order
import ../share/round_kinds { Kind, kind_for }
import ./lines { Line }
import ./state

// An aisle with labels to change. Its `name` is blank for the products that have no aisle.
pub data AisleOffer { key id: Text, name: Text, count: Int }

pub data Offer { key kind: Kind, count: Int }
pub data Offers { kinds: List<Offer>, label_aisles: List<AisleOffer> }

// The round that a line counts toward. `round_of` has the products that are in an open one.
pub fn waits_for(line: Line, round_of: Map<Text, Int>) -> Kind? {
  if round_of.has(line.product_id) { return none }
  kind_for(line.pair, line.latest.price)
}

pub fn Offers.new(lines: [Line], round_of: Map<Text, Int>) -> Offers {
  var kinds = Kind.all.map(kind => Offer { kind, count: 0 })
  var aisles = Map<Text, AisleOffer>()
  for line in lines {
    kind = waits_for(line, round_of) else continue
    kinds[Int(kind)].count += 1
    if kind is :change_labels {
      id = aisle_id(line.aisle)
      aisles.get_or_insert(id, AisleOffer { id, name: line.aisle, count: 0 }).count += 1
    }
  }

  Offers { kinds, label_aisles: aisles.values().sorted_by(aisle => text_order.sort_key(aisle.id)) }
}

// Aisles are typed by hand, so "Dairy" and "dairy" are one.
pub fn aisle_id(aisle: Str) -> Text { state.name_key(aisle) }
