// The first screen, which is the board for the pricing team and a checklist for store staff.
import icons { Icon }
import ../../src/home
import ./board_view { BoardView }
import ./layout { Shell }
import ./store_screens { StoreChecklist }

view HomeScreen() at "/" in Shell {
  live start = await Server.home.get()

  match @start {
    :team(standings) => <BoardView standings={standings}/>
    :store(list) => <StoreChecklist list={list} key={list.store_id}/>
    :unplaced => <div class="empty">
      <Icon name={icons.store}/>
      <h1>"You don't have a store yet"</h1>
      <p>"Ask the pricing team to place you in one. Its price changes will then appear here."</p>
    </div>
  }
}
