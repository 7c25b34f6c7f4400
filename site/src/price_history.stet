// A product's announced prices, newest first, each with the change that it made.
import locale
import ../../share/prices { dollars }
import ../../src/rollout { PastPrice }
import ./price_views { change_text }

pub view PriceHistory(history: List<PastPrice>) {
  <ol class="timeline">
    for i, past in history {
      <li>
        <p>
          <strong>{dollars(past.price)}</strong>
          if history.get(i + 1) is some(before) {
            " {change_text(before.price, past.price)}"
          } else if past.number == 0 {
            " Opening price"
          }
        </p>
        <small>"{past.by}, {locale.date_time(past.at)}"</small>
        if not past.note.is_blank() { <p class="note">{past.note}</p> }
      </li>
    }
  </ol>
}
