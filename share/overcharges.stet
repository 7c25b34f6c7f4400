// What a worker is warned of, before a round is recorded or downloaded.
import ./prices { Dollars }

// How far over its label a product would ring up, if its row's price were put up.
pub data Overcharge { key product_id: Text, name: Text, code: Text, amount: Dollars }

// A yes covers the products that were shown, up to the amounts that were shown.
pub fn is_agreed(overcharge: Overcharge, agreed: [Overcharge]) -> Bool {
  agreed.any(it => it.product_id == overcharge.product_id and it.amount >= overcharge.amount)
}
