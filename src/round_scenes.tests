// The group that the scenes about rounds and marks start from.
import ../share/overcharges { Overcharge }
import ../share/prices { Price }
import ../share/round_kinds { Kind }
import ./checklist
import ./group { Group, Worker, small_group, worker_at }
import ./products
import ./rounds { Outcome }
import ./sheets
import ./state { Details }

pub data Week { group: Group, butter: Text, ann: Worker, bo: Worker }

// Butter (303) is $5.00 and Milk (041303) is $3.00, both in Dairy. Coffee (202) is $9.00, in
// Pantry. Ann and Bo work at Harbor.
pub fn Week.new() -> Week {
  group = small_group()
  group.set_details(group.milk, Details { name: "Milk", code: "041303", aisle: "Dairy" })
  butter = group.admin.send(
    Server.products.add(Details { name: "Butter", code: "303", aisle: "Dairy" }, 5.00)
  )
  Week { butter, ann: worker_at(group.harbor, "ann"), bo: worker_at(group.harbor, "bo"), group }
}

pub fn Week.announce(self, butter: Price, milk: Price, coffee: Price) {
  _ = @group.announce(@butter, butter)
  _ = @group.announce(@group.milk, milk)
  _ = @group.announce(@group.coffee, coffee)
}

// Adds a product at $2.00, and announces $2.50.
pub fn Week.add_increase(self, name: Str, aisle: Str, code: Str? = none) -> Text {
  id = @group.admin.send(Server.products.add(Details { name, code: code else name, aisle }, 2.00))
  _ = @group.announce(id, 2.50)
  id
}

// How many registers there are to lower, labels to change and registers to raise.
pub fn counts(worker: Worker) -> List<Int> {
  worker.client.send(Server.checklist.of_store(worker.store_id)).offers.kinds.map(it => it.count)
}

pub fn start_round(worker: Worker, kind: Kind, aisle: Text? = none) -> Int {
  worker.client.send(Server.rounds.start(worker.store_id, kind, aisle))
}

// A round's rows as the server has them, each as a text such as "Milk 3.00 to 3.50".
pub fn rows_of(worker: Worker, number: Int) -> List<Text> {
  worker.client.send(Server.sheets.get(worker.store_id, number)).rows.map(row => {
    newer = if row.latest == row.price { "" } else { ", now {row.latest}" }
    "{row.name} {row.was} to {row.price}{newer}{if row.is_recorded { ", recorded" } else { "" }}"
  })
}

pub fn finish_round(
  worker: Worker,
  number: Int,
  ticked: [Text],
  agreed: List<Overcharge> = [],
) -> Outcome {
  worker.client.send(Server.rounds.finish(worker.store_id, number, Set.of(ticked), agreed))
}
