// The top of a checklist, which offers its steps in rounds.
import ../../src/offers { Offers }

pub view RoundOffers(offers: Offers) {
  <ol class="offers" aria-label="Rounds to start">
    for offer in offers.kinds {
      <li>
        <p>"{offer.kind.title} " <span class="count">{offer.count.with_commas()}</span></p>
      </li>
    }
  </ol>
}
