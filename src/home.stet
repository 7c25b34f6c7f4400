// What someone sees first depends on their job.
import server/backend { Now, User }
import ./access
import ./board { Standing }
import ./checklist { Checklist }
import ./roles { Role }
import ./state { State }

pub type Home = team(List<Standing>) | store(Checklist) | unplaced

export query get(user: User, db: State, now: Now) -> Home {
  claim if succeeds { (result is :team(_)) == (user.role >= Role.pricing.rank) }
  claim if succeeds {
    match result {
      :team(stores) => board.is_the_board(stores, db, now)
      :store(list) => db.placements.row(user.id) is some(own) and list.is_true_of(db, own, now)
      :unplaced => db.placements.row(user.id) is none
    }
  }

  if access.is_team(user) { return :team(board.all_standings(db, user, now)) }
  store_id = access.own_store(db, user) else return :unplaced
  :store(Checklist(db, user, store_id, now))
}
