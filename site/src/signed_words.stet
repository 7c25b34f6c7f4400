// How it's said who did something and when, on every screen.
import locale
import ../../src/signed { Signed }

pub fn signed_text(signed: Signed) -> Text { "{signed.name}, {locale.date_time(signed.at)}" }
