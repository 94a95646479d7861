// Who may see and do what. Queries and mutations don't test the user themselves. They ask here, or
// take `Staff`, which only lets the committee and the admins in.
import calls
import server/backend { User }
import server/private_rows { Private }
import ./roles { Role }
import ./state { Answer, Books, Choice, Choir, Report, State, Tick }

pub fn is_on_committee(user: User) -> Bool { user.role >= Role.committee.rank() }

// ## Choirs

pub type ChoirAction =
  | read     // See its list, its programme and its conductors.
  | conduct  // Tick for it, rename it, or choose its printing and its programme.
  | manage   // Decide who its conductors are, or remove it.

// The first row that matches wins.
table choir_rules(action: ChoirAction, is_conductor: Bool, is_committee: Bool) -> Bool {
  _                | true | _    => true
  :read or :manage | _    | true => true
  _                | _    | _    => false
}

pub fn may(db: State, user: User, choir_id: Str, action: ChoirAction) -> Bool {
  claim if action is :conduct {
    result == db.conducts(user.id, choir_id)
  } else {
    result == (db.conducts(user.id, choir_id) or user.role >= Role.committee.rank())
  }

  choir_rules(action, db.conducts(user.id, choir_id), is_on_committee(user))
}

const choir_is_gone = "That choir has been removed."
const not_your_list = "Only this choir's conductors can see its list."

// Returns the choir if `user` may do `action` to it. Otherwise the page shows why they may not.
pub fn choir(db: State, user: User, id: Str, action: ChoirAction) -> Choir {
  saved = db.choirs.get(id) else fail calls.not_found(choir_is_gone)
  if not may(db, user, id, action) {
    fail calls.forbidden(match action {
      :read => not_your_list
      :conduct | :manage => "Only this choir's conductors can do that."
    })
  }

  saved
}

pub fn check_may_ask_to_join(db: State, user: User, choir_id: Str) {
  if not db.choirs.has(choir_id) { fail calls.not_found(choir_is_gone) }
  if db.conducts(user.id, choir_id) { fail calls.invalid("You already conduct that choir.") }
}

// Otherwise anyone on the committee could tick for any choir, by letting themselves in first.
pub fn check_may_let_in(db: State, user: User, choir_id: Str, person_id: Str) {
  _ = choir(db, user, choir_id, :manage)
  if person_id == user.id { fail calls.forbidden("Someone else has to let you in.") }
}

pub fn own_choir_ids(db: State, user: User) -> List<Text> {
  db.conductors.all_with_key(it => it.user, user.id).keys().map(key => copy key.0)
}

// Looks inside a row that a choir owns.
pub fn choir_row<T>(db: State, user: User, stored: Private<T>) -> read T? {
  from stored

  claim if result is not none {
    db.conducts(user.id, stored.owner) or user.role >= Role.committee.rank()
  }

  if not may(db, user, stored.owner, :read) { return none }
  stored.read(private_rows.read_as(stored.owner))
}

// It's none if the song follows the main printing.
pub fn choice(db: State, user: User, choir_id: Str, song_id: Str) -> Choice? {
  claim if succeeds { result == db.chosen(choir_id, song_id) }

  stored = try db.choices.get((choir_id, song_id))
  copy choir_row(db, user, stored) else fail calls.forbidden(not_your_list)
}

pub data SavedTick { id: Text, tick: Tick }

// The tick that says what the books have at a place. It's none if there has never been one.
pub fn latest_tick(db: State, user: User, books: Books, correction_id: Str) -> SavedTick? {
  claim if succeeds {
    result?.tick == db.ticked(books, correction_id)
      and result?.id == db.last_tick(books, correction_id)?.0
  }

  (id, stored) = try db.last_tick(books, correction_id)
  tick = choir_row(db, user, stored) else fail calls.forbidden(not_your_list)
  SavedTick { id, tick }
}

// ## Reports

// Looks inside a row that a person owns.
pub fn personal_row<T>(user: User, stored: Private<T>) -> read T? {
  from stored

  claim if result is not none {
    stored.owner == user.id or user.role >= Role.committee.rank()
  }

  if stored.owner != user.id and not is_on_committee(user) { return none }
  stored.read(private_rows.read_as(stored.owner))
}

// Oldest first.
pub fn report_ids(db: State, user: User) -> List<Text> {
  if is_on_committee(user) { return db.reports.all().keys() }
  db.reports.all_with_key(it => it.sender, user.id).keys()
}

// Returns the report with its sender's id. A stranger can't tell whether it exists.
pub fn report(db: State, user: User, id: Str) -> (Text, Report) {
  if db.reports.get(id) is some(stored) and personal_row(user, stored) is some(saved) {
    return (copy stored.owner, copy saved)
  }

  fail calls.not_found("There's no such report. Its sender may have taken it back.")
}

pub fn answer(db: State, user: User, report_id: Str) -> Answer? {
  stored = try db.answers.get(report_id)
  copy personal_row(user, stored)
}

pub fn take_back_refusal(db: State, user: User, report_id: Str) -> Str? {
  if db.reports.get(report_id)?.owner != user.id {
    return "Only its sender can take a report back."
  }

  if db.answers.has(report_id) { return "The committee has already answered this report." }
  none
}
