// How the committee answers a report. A report never changes, so its id says what was answered.
import calls
import server/backend { Staff, Tx, User }
import server/private_rows { Private }
import ../share/typed { is_filled, Remark }
import ./access
import ./account
import ./revisions
import ./rulings { NewCorrection }
import ./state { Answer, Report, State }

// Records the correction and answers the report together, so that neither is saved alone.
export mutation accept(
  staff: Staff,
  edit db: State,
  edit tx: Tx,
  report_id: Text,
  correction: NewCorrection,
) -> Text {
  sender_id = waiting_sender(db, staff, report_id)
  id = rulings.add_correction(edit db, edit tx, correction)
  answer(edit db, tx, report_id, sender_id, copy id, reply: "")
  id
}

// For a mistake that already has a correction.
export mutation refer(
  staff: Staff,
  edit db: State,
  edit tx: Tx,
  report_id: Text,
  correction_id: Text,
) {
  sender_id = waiting_sender(db, staff, report_id)
  check_covers(db, correction_id, access.report(db, User.of_staff(staff), report_id).1)
  answer(edit db, tx, report_id, sender_id, copy correction_id, reply: "")
}

// Otherwise the sender would hear that she's right, and find nothing on her choir's list.
fn check_covers(db: State, correction_id: Str, report: Report) {
  verdict = revisions.latest(db, correction_id).revision.ruling.verdict(report.printing_id)
  if verdict.right is none {
    fail calls.invalid("That correction has been withdrawn. Reinstate it, or decline the report.")
  }

  if verdict.printed is none {
    fail calls.invalid(
      "That correction doesn't say yet what the sender's printing has. Revise it first."
    )
  }
}

export mutation decline(staff: Staff, edit db: State, edit tx: Tx, report_id: Text, reply: Remark) {
  sender_id = waiting_sender(db, staff, report_id)
  if not is_filled(reply) {
    fail calls.invalid("Tell the conductor why.", field: "reply")
  }

  answer(edit db, tx, report_id, sender_id, none, reply)
}

export query waiting_count(_: Staff, db: State) -> Int { db.reports.size() - db.answers.size() }

// Who sent a report that hasn't been answered yet.
fn waiting_sender(db: State, staff: Staff, report_id: Str) -> Text {
  user = User.of_staff(staff)
  (sender_id, _) = access.report(db, user, report_id)
  if access.answer(db, user, report_id) is some(given) {
    name = account.name_of(db, given.author_id)
    fail calls.invalid("{name} has already answered this report.")
  }

  sender_id
}

fn answer(
  edit db: State,
  tx: Tx,
  report_id: Str,
  sender_id: Str,
  correction_id: Text?,
  reply: Remark,
) {
  given = Answer { correction_id, reply, author_id: tx.user_id, at: tx.now }
  db.answers.insert(report_id, Private(sender_id, given))
}
