// The rounds that a store could start from the lines on its checklist.
import extra/text_order
import ../share/round_kinds { Kind, kind_for }
import ./lines { Line }
import ./state { name_key }

// An aisle with labels to change. Its `name` is blank for the products that have no aisle.
pub data AisleOffer { key id: Text, name: Text, count: Int }

pub data Offer { key kind: Kind, count: Int }
pub data Offers { kinds: List<Offer>, label_aisles: List<AisleOffer> }

// The lines that a round of that kind could take, in the checklist's order.
pub fn waiting_for(kind: Kind, lines: [Line]) -> List<Line> {
  lines.filter(line => kind_for(line.pair, line.latest.price) == kind)
}

pub fn Offers.new(lines: [Line]) -> Offers {
  Offers {
    kinds: Kind.all.map(kind => Offer { kind, count: waiting_for(kind, lines).size }),
    label_aisles: by_aisle(waiting_for(:change_labels, lines)),
  }
}

// Aisles are typed by hand, so "Dairy" and "dairy" are one.
fn by_aisle(lines: [Line]) -> List<AisleOffer> {
  var aisles = Map<Text, AisleOffer>()
  for line in lines {
    id = name_key(line.aisle)
    aisles.get_or_insert(id, AisleOffer { id, name: line.aisle, count: 0 }).count += 1
  }

  aisles.values().sorted_by(aisle => text_order.sort_key(aisle.name))
}
