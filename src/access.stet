// Who may see and do what. Queries and mutations don't test the user themselves. They ask here, or
// take `Staff`, which only lets the committee and the admins in.
import calls
import server/backend { User }
import ./roles { Role }
import ./state { Choir, State }

pub fn is_on_committee(user: User) -> Bool { user.role >= Role.committee.rank() }

pub type ChoirAction =
  | read     // See its list and its conductors.
  | conduct  // Tick for it, rename it or choose its printing.
  | manage   // Decide who its conductors are, or remove it.

// The first row that matches wins.
table choir_rules(action: ChoirAction, is_conductor: Bool, is_committee: Bool) -> Bool {
  _                | true | _    => true
  :read or :manage | _    | true => true
  _                | _    | _    => false
}

pub fn may(db: State, user: User, choir_id: Str, action: ChoirAction) -> Bool {
  claim if action is :conduct {
    result == db.conducts(user.id, choir_id)
  } else {
    result == (db.conducts(user.id, choir_id) or user.role >= Role.committee.rank())
  }

  choir_rules(action, db.conducts(user.id, choir_id), is_on_committee(user))
}

// Returns the choir if `user` may do `action` to it. Otherwise the page shows why they may not.
pub fn choir(db: State, user: User, id: Str, action: ChoirAction) -> Choir {
  saved = db.choirs.get(id) else fail calls.not_found("That choir has been removed.")
  if not may(db, user, id, action) {
    fail calls.forbidden(match action {
      :read => "Only this choir's conductors can see its list."
      :conduct | :manage => "Only this choir's conductors can do that."
    })
  }

  saved
}

pub fn own_choir_ids(db: State, user: User) -> List<Text> {
  db.conductors.all_with_key(it => it.user, user.id).keys().map(key => copy key.0)
}
