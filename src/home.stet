// What someone sees first depends on their job.
import server/backend { Now, User }
import ./access
import ./board { Standing }
import ./checklist { Checklist }
import ./state { State }

pub type Home = team(List<Standing>) | store(Checklist) | unplaced

export query get(user: User, db: State, now: Now) -> Home {
  if access.is_team(user) { return :team(board.all_standings(db, user, now)) }
  store_id = access.own_store(db, user) else return :unplaced
  :store(Checklist(db, user, store_id, now))
}
