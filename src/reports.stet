// Mistakes that conductors report. A report is seen only by its sender and the committee.
import calls
import fields
import server/backend { Tx, User }
import server/private_rows { Private }
import ../share/places { Place }
import ../share/readings { Reading }
import ../share/typed { Remark }
import ./access
import ./account
import ./contents
import ./printings
import ./songs { Song }
import ./spellings { tidy_reading }
import ./state { State }

// `should_be` is none if the sender can only tell that something is wrong.
pub data Mistake {
  place: Place,
  printing_id: Text,
  says: Reading,
  should_be: Reading?,
  comment: Remark = "",
}

pub table Outcome | label: Str {
  waiting         | "Waiting"
  accepted        | "Accepted"
  declined        | "Declined"
}

pub data Answer { correction_id: Text?, reply: Text, author: Text, at: Moment }

pub data Report {
  id: Text,
  mistake: Mistake,
  song: Song,
  printing: Text,
  sender: Text,
  at: Moment,
  outcome: Outcome,
  answer: Answer?,
  may_take_back: Bool,
}

fn outcome_of(answer: Answer?) -> Outcome {
  given = answer else return :waiting
  if given.correction_id is none { :declined } else { :accepted }
}

export query one(user: User, db: State, id: Text) -> Report { shown(db, user, id) }

fn shown(db: State, user: User, id: Str) -> Report {
  (sender_id, saved) = access.report(db, user, id)
  answer = access.answer(db, user, id).map(given => Answer {
    correction_id: given.correction_id,
    reply: given.reply,
    author: account.name_of(db, given.author_id),
    at: given.at,
  })

  state.Report { place, printing_id, says, should_be, comment, at } = saved
  Report {
    id,
    mistake: Mistake { place, printing_id, says, should_be, comment },
    song: songs.find(db, place.song_id),
    printing: printings.name_of(db, printing_id),
    sender: account.name_of(db, sender_id),
    at,
    may_take_back: access.take_back_refusal(db, user, id) is none,
    outcome: outcome_of(answer),
    answer,
  }
}

pub data ListedReport {
  id: Text,
  song: Text,
  measure: Int,
  voice: Text,
  subject: Text,
  printing: Text,
  sender: Text,
  sent: Moment,
  outcome: Outcome,
}

pub ListedReport is fields.Fields

// Those that are waiting come first, and then the newest.
export query list(user: User, db: State) -> List<ListedReport> {
  newest_first = access.report_ids(db, user).reversed().map(id => listed(shown(db, user, id)))
  newest_first.sorted_by(report => report.outcome is not :waiting)
}

fn listed(report: Report) -> ListedReport {
  place = report.mistake.place
  ListedReport {
    id: report.id,
    song: report.song.details.title,
    measure: place.measure,
    voice: place.voice.label,
    subject: place.subject(),
    printing: report.printing,
    sender: report.sender,
    sent: report.at,
    outcome: report.outcome,
  }
}

export mutation send(edit db: State, edit tx: Tx, mistake: Mistake) -> Text {
  Mistake { place, printing_id, comment, .. } = mistake
  songs.check_exists(db, place.song_id)
  contents.check_holds(db, printing_id, place.song_id, field: "printing_id")
  says = tidy_reading(place.aspect, mistake.says, "says")
  should_be = mistake.should_be.map(typed => tidy_reading(place.aspect, typed, "should_be"))
  if should_be == says {
    fail calls.invalid("That's what the printing says already.", field: "should_be")
  }

  id = tx.new_id()
  report = state.Report { place, printing_id, says, should_be, comment, at: tx.now }
  db.reports.insert(id, Private(tx.user_id, report))
  id
}

export mutation take_back(user: User, edit db: State, id: Text) {
  _ = access.report(db, user, id)
  if access.take_back_refusal(db, user, id) is some(reason) { fail calls.forbidden(reason) }
  db.reports.remove(id)
}
