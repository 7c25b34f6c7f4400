// A small grocery group for scenes to start from.
import server/scenarios { TestClient }
import ../share/prices { Price }
import ./account { signed_in }
import ./announcing { NewPrice }
import ./products
import ./state { Details }
import ./stores

pub data Group { admin: TestClient, harbor: Text, mill_road: Text, milk: Text, coffee: Text }

// Two stores, with milk at $3.00 and coffee at $9.00.
pub fn small_group() -> Group {
  admin = signed_in("admin")
  harbor = admin.send(Server.stores.add("Harbor"))
  milk =
    admin.send(Server.products.add(Details { name: "Milk", code: "101", aisle: "Dairy" }, 3.00))
  mill_road = admin.send(Server.stores.add("Mill Road"))
  coffee =
    admin.send(Server.products.add(Details { name: "Coffee", code: "202", aisle: "Pantry" }, 9.00))
  Group { admin, harbor, mill_road, milk, coffee }
}

// Announces a price, and returns the announcement's number.
pub fn Group.announce(
  self,
  product_id: Str,
  price: Price,
  within: Duration = 24h,
  note: Str = "",
) -> Int {
  listed = @admin.send(Server.products.list())
  replaces = listed.first_where(it => it.id == product_id)?.latest else panic("it's listed")
  change = NewPrice { product_id, replaces, price }
  @admin.send(Server.announcing.announce(change, Clock.now() + within, note))
  replaces + 1
}
