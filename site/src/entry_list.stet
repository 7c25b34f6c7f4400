// A list of confirmations, each with the pair of prices that it left.
import locale
import ../../share/prices { dollars }
import ../../src/records { Entry }
import ./price_views { PairView, place_title }

pub view EntryList(store_id: Str, entries: List<Entry>, names_products: Bool) {
  if entries.is_empty() { <p class="empty">"Nothing has been confirmed yet."</p> }
  <ul class="list entries">
    for entry in entries key (entry.product_id, entry.number) {
      <li>
        <div>
          <p>
            if names_products {
              <a href="/stores/{store_id}/prices/{entry.product_id}">{entry.product}</a>
              ": "
            }
            "{place_title(entry.place)} confirmed at {dollars(entry.price)}"
          </p>
          <small>"{entry.by}, {locale.date_time(entry.at)}"</small>
          if entry.outcome.is_overcharging() {
            <small class="danger">
              "This left it {dollars(entry.outcome.overcharge())} over the label"
            </small>
          }
        </div>
        <PairView pair={entry.outcome}/>
      </li>
    }
  </ul>
}
