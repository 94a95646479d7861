// Who conducts a choir, and how a second conductor joins it.
import calls
import extra/text_order
import server/backend { Tx, User }
import server/private_rows { Private }
import ./access
import ./account
import ./state { Conductor, JoinRequest, State }

pub data ChoirName { key id: Text, name: Text }

// The choirs that the user could ask to join.
export query directory(user: User, db: State) -> List<ChoirName> {
  var choirs = db.choirs.all().map(row => ChoirName { id: row.key(), name: row.value().name })
  choirs.retain(choir => not access.may(db, user, choir.id, :conduct))
  text_order.sort_by(edit choirs, choir => choir.name)
  choirs
}

// The choirs that the user is waiting to be let into.
export query asked(user: User, db: State) -> List<ChoirName> {
  db.join_requests.all_with_key(it => it.user, user.id).keys().map(((id, _)) => ChoirName {
    id,
    name: db.choirs.get(id)?.name else panic("a request goes with its choir"),
  })
}

// How many are waiting to be let into each of the user's own choirs.
export query applicant_counts(user: User, db: State) -> Map<Text, Int> {
  Map.of(access.own_choir_ids(db, user), id => (copy id, db.join_requests.count_under(id)))
}

// Anyone can choose any name, so the request has the address that they've confirmed.
export mutation ask(user: User, edit db: State, edit tx: Tx, choir_id: Text) {
  access.check_may_ask_to_join(db, user, choir_id)
  email = tx.members.get(tx.user_id)?.name else panic("the user is signed in")
  db.join_requests.put((copy choir_id, tx.user_id), Private(choir_id, JoinRequest { email }))
}

export mutation stop_asking(edit db: State, edit tx: Tx, choir_id: Text) {
  db.join_requests.remove((choir_id, tx.user_id))
}

pub data Colleague { key id: Text, name: Text, since: Moment, is_me: Bool }
pub data Applicant { key id: Text, name: Text, email: Text }
pub data Team { conductors: List<Colleague>, applicants: List<Applicant> }

export query team(user: User, db: State, choir_id: Text) -> Team {
  _ = access.choir(db, user, choir_id, :read)
  conductors = db.conductors.all().under(choir_id).to_list().map((((_, id), row)) => Colleague {
    name: account.name_of(db, id),
    since: row.since,
    is_me: id == user.id,
    id,
  })

  applicants = db.join_requests.all().under(choir_id).to_list().filter_map((((_, id), stored)) => {
    request = try access.choir_row(db, user, stored)
    Applicant { name: account.name_of(db, id), email: request.email, id }
  })

  Team { conductors, applicants }
}

export mutation let_in(user: User, edit db: State, edit tx: Tx, choir_id: Text, person_id: Text) {
  access.check_may_let_in(db, user, choir_id, person_id)
  key = (choir_id, person_id)
  if db.conductors.has(key) { return }
  if not db.join_requests.has(key) { fail calls.invalid("They're no longer asking to join.") }
  db.join_requests.remove(key)
  db.conductors.insert(key, Conductor { since: tx.now })
}

export mutation turn_away(user: User, edit db: State, choir_id: Text, person_id: Text) {
  _ = access.choir(db, user, choir_id, :manage)
  if db.conducts(person_id, choir_id) { fail calls.invalid("Someone has just let them in.") }
  db.join_requests.remove((choir_id, person_id))
}

// Their ticks stay, since the marks are still in the books.
export mutation remove(user: User, edit db: State, choir_id: Text, person_id: Text) {
  _ = access.choir(db, user, choir_id, :manage)
  db.conductors.remove((copy choir_id, person_id))
  if db.conductors.count_under(choir_id) == 0 {
    fail calls.invalid("A choir needs a conductor. Let another in first, or remove the choir.")
  }
}
