// How a round is described, on every screen.
import ../../src/sheets { Summary }

pub fn aisle_title(aisle: Str) -> Str {
  if aisle.is_blank() { "No aisle" } else { aisle }
}

// Such as "Round 2: Change labels, Dairy".
pub fn round_title(round: Summary) -> Text {
  title = "Round {round.number}: {round.kind.title}"
  if round.aisle is some(aisle) { "{title}, {aisle_title(aisle)}" } else { title }
}
