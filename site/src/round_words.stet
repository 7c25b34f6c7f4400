// How a round is described, on every screen.
import locale
import ../../src/sheets { Signed, Summary }

pub fn aisle_title(aisle: Str) -> Str {
  if aisle.is_blank() { "No aisle" } else { aisle }
}

// Such as "Round 2: Change labels, Dairy".
pub fn round_title(round: Summary) -> Text {
  title = "Round {round.number}: {round.kind.title}"
  if round.aisle is some(aisle) { "{title}, {aisle_title(aisle)}" } else { title }
}

pub fn signed_text(signed: Signed) -> Text { "{signed.name}, {locale.date_time(signed.at)}" }
