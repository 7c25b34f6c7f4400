// The top of a checklist, which links to its open rounds and offers its other steps in new ones.
import icons { Icon }
import router
import widgets/toasts
import ../../share/round_kinds { Kind, max_rows }
import ../../src/checklist { Checklist }
import ../../src/offers { AisleOffer, Offer, Offers }
import ../../src/rounds
import ../../src/sheets { Summary }
import ./questions { Questions }
import ./round_words { aisle_title, round_title }
import ./signed_words { signed_text }

pub view OpenRounds(store_id: Str, rounds: List<Summary>) {
  <section class="round-section">
    <h2>"Open rounds" <span class="badge">"{rounds.size}"</span></h2>
    <ul class="list open-rounds">
      for round in rounds {
        <li>
          <Icon name={icons.clipboard_list}/>
          <div>
            <a href="/stores/{store_id}/rounds/{round.number}">{round_title(round)}</a>
            <small>
              "{round.size.with_noun("product", "products")}, started by {signed_text(round.started)}"
            </small>
          </div>
        </li>
      }
    </ul>
  </section>
}

// This stays when the offers go with the last step, since a round may be starting just then.
pub view RoundStarter(list: Checklist, has_steps: Bool, questions: Questions) {
  var started: Int? = none

  // Starting a round may bring a newer price with it, and leaving would lose that question.
  task open_started_round {
    run while @started is not none and not questions.may_be_more

    number = @started else return
    if questions.is_empty() {
      router.push("/stores/{list.store_id}/rounds/{number}")
    } else {
      toasts.show("Round {number} has started.", kind: :success)
    }

    @started = none
  }

  if not has_steps { return }
  <RoundOffers
    offers={list.offers}
    may_start={list.may_confirm}
    is_held={questions.hold_back_rounds()}
    on.start={@started = await Server.rounds.start(list.store_id, value.kind, value.aisle)}
  />
  if not questions.is_empty() {
    <p class="alert warning">
      "Answer each question about an earlier price before you start a round."
    </p>
  }
}

// With no `aisle`, it's for all of them.
data Choice { kind: Kind, aisle: Text? }

view RoundOffers(offers: Offers, may_start: Bool, is_held: Bool, on.start: Choice) {
  <section class="round-section">
    <h2>"Work in rounds"</h2>
    <ol class="offers">
      for offer in offers.kinds {
        <OfferCard
          offer={offer}
          aisles={if offer.kind is :change_labels { offers.label_aisles } else { [] }}
          may_start={may_start}
          is_held={is_held}
          on.start={await on.start(value)}
        />
      }
    </ol>
  </section>
}

view OfferCard(
  offer: Offer,
  aisles: List<AisleOffer>,
  may_start: Bool,
  is_held: Bool,
  on.start: Choice,
) {
  var chosen: AisleOffer? = none

  // A chosen aisle stays chosen when a colleague takes it, or Start would take all the others.
  live emptied = if @chosen is some(was) and not aisles.any(it => it.id == was.id) {
    [AisleOffer { ..was, count: 0 }]
  } else {
    List<AisleOffer>()
  }

  live choices = aisles + @emptied
  live count = @choices.first_where(it => it.id == @chosen?.id)?.count else offer.count

  <li>
    <p>"{offer.kind.title} " <span class="count">{offer.count.with_commas()}</span></p>
    if may_start {
      // This stays when there are no labels, so the lines below never move under a finger.
      if offer.kind is :change_labels {
        <select
          aria-label="Aisle"
          data-never-store=""
          value={option_value(@chosen)}
          on.change={@chosen = @choices.first_where(it => option_value(it) == value)}
        >
          <option value={option_value(none)}>"All aisles"</option>
          for aisle in @choices {
            <option value={option_value(aisle)}>"{aisle_title(aisle.name)} ({aisle.count})"</option>
          }
        </select>
      }
      <button
        aria-label="Start a round: {offer.kind.title}"
        disabled={is_held or @count == 0}
        on.click={await on.start(Choice { kind: offer.kind, aisle: @chosen?.name })}
      >
        "Start"
      </button>
      if @count > max_rows {
        <small class="muted">"A round takes the first {max_rows.with_commas()}."</small>
      }
    }
  </li>
}

fn option_value(aisle: AisleOffer?) -> Text {
  if aisle is some(one) { "aisle {one.id}" } else { "all" }
}
