// Proves that asking about someone else's store gives nothing away. Nothing calls this code.
// access.tests covers what this can't, which is that a store's own screens tell nothing of another.
import calls { CallError }
import server/backend { Now, User }
import ./checklist
import ./records
import ./roles { Role }
import ./sheets
import ./state { State }

// Every query that's about one store and open to its staff. Add a case for each new one.
pub type Question =
  | to_do
  | lines(product_ids: List<Text>)
  | prices
  | history(before: Text?)
  | shelf(product_id: Text)
  | round(number: Int)
  | rounds(before: Text?)

fn ask(db: State, user: User, now: Now, store_id: Text, question: Question) {
  match question {
    :to_do => _ = checklist.of_store(user, db, now, store_id)
    :lines(product_ids) => _ = checklist.lines_of(user, db, now, store_id, product_ids)
    :prices => _ = records.prices(user, db, now, store_id)
    :history(before) => _ = records.history(user, db, store_id, before)
    :shelf(product_id) => _ = records.shelf(user, db, now, store_id, product_id)
    :round(number) => _ = sheets.get(user, db, store_id, number)
    :rounds(before) => _ = sheets.list(user, db, store_id, before)
  }
}

fn refusal(db: State, user: User, now: Now, store_id: Text, question: Question) -> CallError? {
  ask(db, user, now, store_id, question) catch failure {
    if failure is CallError(why) { return why }
  }

  none
}

// Store staff who aren't placed in a store are refused, and in the same words whatever is saved.
// `other_db` may differ from `db` in any way, as by not having that store.
pub fn an_outsider_learns_nothing(
  db: State,
  other_db: State,
  user: User,
  now: Now,
  store_id: Text,
  question: Question,
) -> ProofOnly<Bool> fails nothing {
  claim result

  // This doesn't ask access.stet, or a mistake there would change the rule along with the code.
  is_placed = db.placements.get(user.id) == store_id or other_db.placements.get(user.id) == store_id
  if is_placed or user.role != Role.worker.rank { return proof_only(true) }

  here = refusal(db, user, now, store_id, question)
  there = refusal(other_db, user, now, store_id, question)
  proof_only(here is not none and identical(here, there))
}
