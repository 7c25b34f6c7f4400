// A store's staff mark a product as not stocked, and take the mark off again.
import server/backend { Tx, User }
import server/private_rows { Private }
import ./access
import ./state { Stamp, State }

// A product that's already marked stays in the name of whoever was first.
export mutation mark(user: User, edit db: State, edit tx: Tx, store_id: Text, product_id: Text) {
  claim succeeds
    == ((old db).placements.row(user.id) == store_id
      and (old db).products.row(product_id) is not none)
  claim db.changes_only_the_mark(old db, store_id, product_id)
  claim if succeeds and (old db).stocks(store_id, product_id) {
    db.saved_mark(store_id, product_id) == Stamp { by: tx.user_id, at: tx.now }
  } else {
    identical(db, old db)
  }

  access.check_works_at(db, user, store_id, :marking)
  _ = access.product(db, product_id)
  if not db.is_stocked(store_id, product_id) { return }
  db.marks.insert((store_id, product_id), Private(store_id, Stamp { by: tx.user_id, at: tx.now }))
}

export mutation unmark(user: User, edit db: State, store_id: Text, product_id: Text) {
  claim succeeds == ((old db).placements.row(user.id) == store_id)
  claim db.changes_only_the_mark(old db, store_id, product_id)
  claim if succeeds { db.stocks(store_id, product_id) }

  access.check_works_at(db, user, store_id, :marking)
  db.marks.remove((store_id, product_id))
}
