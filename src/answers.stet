// How the committee answers a report. A report never changes, so its id says what was answered.
import calls
import server/backend { Staff, Tx, User }
import server/private_rows { Private }
import ../share/typed { is_filled, Remark }
import ./access
import ./account
import ./revisions { Latest }
import ./rulings { NewCorrection }
import ./state { Answer, Report, State }

// Records the correction and answers the report together, so that neither is saved alone.
export mutation accept(
  staff: Staff,
  edit db: State,
  edit tx: Tx,
  report_id: Text,
  correction: NewCorrection,
) -> Text {
  (sender_id, report) = waiting_report(db, staff, report_id)
  id = rulings.add_correction(edit db, edit tx, correction)
  if gap_in(revisions.latest(db, id), report) is some(gap) {
    fail calls.invalid(gap.in_new_correction())
  }

  answer(edit db, tx, report_id, sender_id, copy id, reply: "")
  id
}

// For a mistake that already has a correction.
export mutation refer(
  staff: Staff,
  edit db: State,
  edit tx: Tx,
  report_id: Text,
  correction_id: Text,
) {
  (sender_id, report) = waiting_report(db, staff, report_id)
  if gap_in(revisions.latest(db, correction_id), report) is some(gap) {
    fail calls.invalid(gap.in_saved_correction())
  }

  answer(edit db, tx, report_id, sender_id, copy correction_id, reply: "")
}

// Why the sender would hear that she's right, and find nothing on her choir's list.
type Gap = another_place | withdrawn | unchecked | right_as_printed

fn gap_in(correction: Latest, report: Report) -> Gap? {
  verdict = correction.revision.ruling.verdict(report.printing_id)
  if not correction.place.covers(report.place) { return :another_place }
  if verdict.right is none { return :withdrawn }
  if verdict.printed is none { return :unchecked }
  if verdict.printed == verdict.right { return :right_as_printed }
  none
}

table Gap.in_saved_correction(self) -> Str {
  :another_place    => "That correction is for another place, voice or kind of mistake."
  :withdrawn        => "That correction has been withdrawn. Reinstate it, or decline the report."
  :unchecked        => "That correction doesn't say yet what the sender's printing has. Revise it first."
  :right_as_printed => "By that correction the sender's printing is right. Revise it, or decline."
}

table Gap.in_new_correction(self) -> Str {
  :another_place    => "Keep the report's song, measure, voice and kind of mistake, or decline it."
  :unchecked        => "Say what the sender's printing has there."
  :right_as_printed => "If the sender's printing is right, decline the report."
  :withdrawn        => panic("a new correction is in force")
}

export mutation decline(staff: Staff, edit db: State, edit tx: Tx, report_id: Text, reply: Remark) {
  (sender_id, _) = waiting_report(db, staff, report_id)
  if not is_filled(reply) {
    fail calls.invalid("Tell the conductor why.", field: "reply")
  }

  answer(edit db, tx, report_id, sender_id, none, reply)
}

export query waiting_count(_: Staff, db: State) -> Int { db.reports.size() - db.answers.size() }

// A report that hasn't been answered yet, with its sender's id.
fn waiting_report(db: State, staff: Staff, report_id: Str) -> (Text, Report) {
  user = User.of_staff(staff)
  found = access.report(db, user, report_id)
  if access.answer(db, user, report_id) is some(given) {
    name = account.name_of(db, given.author_id)
    fail calls.invalid("{name} has already answered this report.")
  }

  found
}

fn answer(
  edit db: State,
  tx: Tx,
  report_id: Str,
  sender_id: Str,
  correction_id: Text?,
  reply: Remark,
) {
  given = Answer { correction_id, reply, author_id: tx.user_id, at: tx.now }
  db.answers.insert(report_id, Private(sender_id, given))
}
