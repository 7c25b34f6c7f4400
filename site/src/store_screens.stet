// One store's screens, for its staff and the pricing team.
import ../../src/checklist
import ./checklist_view { ChecklistView }
import ./layout { Shell }

view ChecklistScreen(id: Text) at "/stores/{id}" in Shell {
  live list = await Server.checklist.of_store(id)

  <title>{@list.store}</title>
  <header><h1>{@list.store}</h1></header>
  <ChecklistView list={@list}/>
}
