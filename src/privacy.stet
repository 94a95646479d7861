// Proves that a refusal gives no report away. Nothing calls this code.
import server/backend { User }
import ./reports
import ./roles { Role }
import ./state { State }

type Outcome<T, E> = replied(T) | refused(E)

fn outcome<T, E>(ask: fn() -> T fails E) -> Outcome<T, E> {
  :replied(ask() catch refusal { return :refused(refusal) })
}

// Whichever report a conductor asks for, she's told the same as if another's had never been sent.
pub fn hides_report(edit db: State, user: User, asked_id: Text, hidden_id: Text) -> ProofOnly<Bool>
    fails nothing {
  claim result

  if user.role >= Role.committee.rank() or db.reports.get(hidden_id)?.owner == user.id {
    return proof_only(true)
  }

  before = outcome(() => reports.one(user, db, asked_id))
  db.reports.remove(hidden_id)
  db.answers.remove(hidden_id)
  after = outcome(() => reports.one(user, db, asked_id))
  proof_only(identical(before, after))
}
