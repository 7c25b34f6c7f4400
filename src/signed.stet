// Who did something and when, as the screens are told of a round or a mark.
import ./account
import ./state { Stamp, State }

pub data Signed { name: Text, at: Moment }

pub fn Signed.new(db: State, stamp: Stamp) -> Signed {
  Signed { name: account.name_of(db, stamp.by), at: stamp.at }
}
