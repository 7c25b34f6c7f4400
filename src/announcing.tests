import tasks
import server/scenarios
import ./account { joined }
import ./group { Group, small_group }
import ./main { play }
import ./products

with scenarios

fn listed_prices(group: Group) -> List<Text> {
  group.admin.send(Server.products.list()).map(it => "{it.details.name} {it.price}")
}

fn milk_at(group: Group, price: Price, within: Duration = 24h) -> calls.ExportCall<()> {
  opening = Seen.of(Announced { number: 0, price: 3.00 })
  Server.announcing.announce(group.milk, opening, price, Clock.now() + within, "")
}

test "an announcement replaces one product's price" {
  play(() => {
    group = small_group()
    group.admin.send(milk_at(group, 3.50))
    expect listed_prices(group) == ["Coffee 9.00", "Milk 3.50"]
  })
}

test "an announcement needs a new price, a sensible deadline and the pricing team" {
  play(() => {
    group = small_group()
    expect group.admin.send(milk_at(group, 3.00)) fails e and e.message == "Milk is already $3.00."
    expect group.admin.send(milk_at(group, 3.50, within: -1s)) fails e
      and e.message == "That time has already passed."
    expect group.admin.send(milk_at(group, 3.50, within: 24h * 366)) fails e
      and e.message == "Choose a time within a year."
    expect joined("ann").send(milk_at(group, 3.50)) fails e and e.kind is :forbidden
    expect listed_prices(group) == ["Coffee 9.00", "Milk 3.00"]
  })
}

test "a price may be anything from a cent to $9,999.99, and a deadline a year away" {
  play(() => {
    group = small_group()
    price: Price = each(0.01, 9_999.99)
    group.admin.send(milk_at(group, price, within: 24h * 365 - 1s))
    expect listed_prices(group)[1] == "Milk {price}"
  })
}

test "of two prices announced at once, one stands and the other's author is told" {
  play(() => {
    simulate(only: [], () => {
      group = small_group()
      rivals = [milk_at(group, 3.50), milk_at(group, 2.50)]
      replies = tasks.map_index(2, i => group.admin.post_call(rivals[i]))
      (standing, refused) = if replies[0].status() == 200 { ("3.50", 1) } else { ("2.50", 0) }
      expect replies[refused].contains("Someone has just announced ${standing} for Milk.")
      expect listed_prices(group)[1] == "Milk {standing}"
    })
  })
}
