// One store's screens, for its staff and the pricing team.
import ../../src/checklist { Checklist }
import ./checklist_view { ChecklistView }
import ./layout { Shell }

view ChecklistScreen(id: Text) at "/stores/{id}" in Shell {
  live list = await Server.checklist.of_store(id)

  <StoreChecklist list={@list}/>
}

pub view StoreChecklist(list: Checklist) {
  <title>{list.store}</title>
  <header><h1>{list.store}</h1></header>
  <ChecklistView list={list}/>
}
