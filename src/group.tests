// A small grocery group for scenes to start from, and what its people do by calling the server.
import calls
import server/scenarios { TestClient }
import ../share/prices { Place, Price }
import ./account { signed_in }
import ./announcing
import ./board
import ./checklist
import ./people { invited }
import ./price_list
import ./products
import ./records
import ./state { Details }
import ./stores { StoreDetails }
import ./rollout
import ./stocking

pub data Group { admin: TestClient, harbor: Text, mill_road: Text, milk: Text, coffee: Text }

// Two stores, with milk at $3.00 and coffee at $9.00.
pub fn small_group() -> Group {
  admin = signed_in("admin")
  harbor = admin.send(Server.stores.add("Harbor"))
  milk =
    admin.send(Server.products.add(Details { name: "Milk", code: "101", aisle: "Dairy" }, 3.00))
  mill_road = admin.send(Server.stores.add("Mill Road"))
  coffee =
    admin.send(Server.products.add(Details { name: "Coffee", code: "202", aisle: "Pantry" }, 9.00))
  Group { admin, harbor, mill_road, milk, coffee }
}

// Announces a price, and returns the announcement's number.
pub fn Group.announce(
  self,
  product_id: Str,
  price: Price,
  within: Duration = 24h,
  note: Str = "",
) -> Int {
  latest = @admin.send(Server.rollout.of_product(product_id)).latest
  due = Clock.now() + within
  @admin.send(Server.announcing.announce(product_id, calls.Seen.of(latest), price, due, note))
  latest.number + 1
}

// Reviews a pasted list, and returns the call that would announce it.
pub fn reviewed_list(staff: TestClient, text: Str, due: Moment) -> calls.ExportCall<()> {
  seen = calls.Seen.of(staff.send(Server.price_list.review(text)))
  Server.price_list.announce(text, seen, due, "")
}

pub fn announce_list(staff: TestClient, text: Str, within: Duration = 24h) {
  staff.send(reviewed_list(staff, text, Clock.now() + within))
}

// Adds P0001, P0002 and so on at $3.00, raises each to $3.50, and returns their ids in that order.
pub fn Group.add_increases(self, count: Int) -> List<Text> {
  codes = List.filled_by(count, i => "P{(i + 1).zero_pad(4)}")
  for price in ["3.00", "3.50"] {
    announce_list(@admin, codes.map(code => "{code},{price},{code}").join("\n"))
  }

  @admin.send(Server.checklist.of_store(@harbor)).lines.map(line => copy line.product_id)
}

pub fn Group.set_closed(self, store_id: Str, is_closed: Bool) {
  standing = @admin.send(Server.board.standings()).first_where(it => it.id == store_id)
  was = standing?.store else panic("there's no such store")
  change = calls.Edit.of(was, StoreDetails { ..was, is_closed })
  _ = @admin.send(Server.stores.update(store_id, change))
}

pub fn Group.set_discontinued(self, product_id: Str, is_discontinued: Bool) {
  was = @admin.send(Server.rollout.of_product(product_id)).details
  change = calls.Edit.of(was, Details { ..was, is_discontinued })
  _ = @admin.send(Server.products.update(product_id, change))
}

pub fn Group.set_details(self, product_id: Str, details: Details) {
  was = @admin.send(Server.rollout.of_product(product_id)).details
  _ = @admin.send(Server.products.update(product_id, calls.Edit.of(was, details)))
}

pub data Worker { client: TestClient, id: Text, store_id: Text }

pub fn worker_at(store_id: Str, name: Str) -> Worker {
  (client, id) = invited(name, :worker, store_id)
  Worker { client, id, store_id }
}

pub fn Worker.confirm(self, product_id: Str, place: Place, announcement: Int) {
  @client.send(Server.checklist.confirm(@store_id, product_id, place, announcement))
}

pub fn Worker.mark(self, product_id: Str) {
  @client.send(Server.stocking.mark(@store_id, product_id))
}

pub fn Worker.unmark(self, product_id: Str) {
  @client.send(Server.stocking.unmark(@store_id, product_id))
}

// The store's list as the server has it, with a text such as "Milk 3.50/3.00 to 3.50 under_way"
// for each line. The label's price comes before the register's.
pub fn Worker.to_do(self) -> List<Text> {
  @client.send(Server.checklist.of_store(@store_id)).lines.map(it => {
    "{it.name} {it.pair.label}/{it.pair.register} to {it.latest.price} {it.status.name}"
  })
}

// The latest 50 confirmations in the worker's store, sorted, as in "Milk label 3.50 by ann".
pub fn Worker.confirmed(self) -> List<Text> {
  entries = @client.send(Server.records.history(@store_id, none)).entries
  entries.map(it => "{it.product} {it.place.name} {it.price} by {it.by}").sorted()
}
