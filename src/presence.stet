// Whether a product counts in a store. Ask `presence_of`, unless it's the mark itself that's
// wanted.
part of state

pub type Presence =
  | counted      // The store is asked to change it, and can be late or flagged for it.
  | not_stocked  // It's marked, so it's only on the store's prices and the product's stores.
  | not_sold     // The store is closed or the product is discontinued, so it's on no list.

// An overcharge always counts, so that nothing can hide one.
pub fn State.presence_of(self, store_id: Str, product_id: Str, shelf: Shelf) -> Presence {
  claim (result is not :not_sold) == (is_over(shelf.pair) or @sells(store_id, product_id))
  claim (result is :counted)
    == (is_over(shelf.pair) or (@sells(store_id, product_id) and @stocks(store_id, product_id)))

  if shelf.pair.is_overcharging() { return :counted }
  if @stores.get(store_id)?.is_closed != false
      or @products.get(product_id)?.details.is_discontinued != false {
    return :not_sold
  }

  if @is_stocked(store_id, product_id) { :counted } else { :not_stocked }
}

// Whether the store hasn't marked the product "Not stocked here".
pub fn State.is_stocked(self, store_id: Str, product_id: Str) -> Bool {
  not @marks.has((store_id, product_id))
}
