// What the server saves, and the rules that every change has to follow. The rows are described in
// rows.stet, and each rule is spelled out in rules.stet.
part rows
part rules

import unicode
import server/members
import server/private_rows { Private }
import server/saved_state
import server/store
import ../share/places { Place }
import ../share/readings { is_tidy, Reading }
import ../share/typed { as_shown, Name, Remark }
import ./pencil { Verdict }
import ./roles { Role }

pub type State {
  // By user id. Show these to others, and not email addresses.
  pub names: store.Table<Text, UserName> = store.Table(),
  pub songs: store.Table<Text, Song, store.InMemory, SongIndexes> = store.Table(),
  pub printings: store.Table<Text, Printing, store.InMemory, PrintingIndexes> = store.Table(),
  pub omissions: store.Table<OmissionKey, Omission, store.InMemory, OmissionIndexes> =
    store.Table(),
  pub corrections: store.Table<Text, Correction, store.InMemory, CorrectionIndexes> = store.Table(),
  pub revisions: store.Table<(Text, Int), Revision> = store.Table(),  // by correction and number
  pub choirs: store.Table<Text, Choir, store.InMemory, ChoirIndexes> = store.Table(),
  pub conductors: store.Table<MemberKey, Conductor, store.InMemory, ConductorIndexes> =
    store.Table(),

  // These three are owned by their choir.
  pub choices: store.Table<ChoiceKey, Private<Choice>, store.InMemory, ChoiceIndexes> =
    store.Table(),
  pub join_requests: store.Table<MemberKey, Private<JoinRequest>, store.InMemory, JoinIndexes> =
    store.Table(),
  pub ticks: store.Table<TickKey, Private<Tick>, store.InMemory, TickIndexes> = store.Table(),

  // A report and its answer have the same id, and are owned by whoever sent the report.
  pub reports: store.Table<Text, Private<Report>, store.InMemory, ReportIndexes> = store.Table(),
  pub answers: store.Table<Text, Private<Answer>> = store.Table(),
}

pub State is store.Tables

pub const database = saved_state.Database<State>.new()

// Users sign in with an email address that they've shown is theirs. Their session is in a cookie.
pub const store_options: saved_state.Options = saved_state.Options {
  members: members.Options {
    token_transport: :cookie,
    names: :confirmed_emails,
    top_role: Role.admin.rank(),  // so that an admin who leaves can be removed by another
  },
}

pub State is saved_state.Stored {
  keeps_members = true
  keeps_jobs = true
  staff_role = Role.committee.rank()  // The lowest rank for an export that takes `Staff`.

  // This runs after every change. If a rule is broken, nothing is saved. `stet prove` shows that no
  // mutation can break one that has a `proved require`.
  fn rules(before: State, after: State, edit tx: saved_state.Tx) {
    caller = Caller { id: tx.user_id, is_committee: tx.role >= Role.committee.rank() }
    tx.guard_rule(
      "only the committee can set someone else's name",
      caller.is_committee or caller.sets_only_own_name(before, after),
    )

    kept_repertoire = tx.keeps_rule(
      "only the committee changes the repertoire and its corrections",
      caller.is_committee or is_same_repertoire(before, after),
    )
    proved require kept_repertoire

    // This isn't an invariant, since an old screen may tick a song after it has been taken out.
    kept_songs_in = tx.keeps_rule(
      "a song stays in a printing while it's needed there",
      are_needed_songs_held(before, after),
    )
    proved require kept_songs_in

    kept_past = tx.keeps_rule(
      "a correction never moves, and its past never changes",
      is_past_unchanged(before, after),
    )
    proved require kept_past

    // This isn't an invariant, since a store may hold older pairs that clash.
    kept_apart = tx.keeps_rule(
      "a correction doesn't come into force beside a neighbour with its detail",
      are_no_new_clashes(before, after),
    )
    proved require kept_apart

    kept_authors = tx.keeps_rule(
      "a revision or an answer is in its author's name",
      caller.signs_own_words(before, after),
    )
    proved require kept_authors

    kept_spellings = tx.keeps_rule(
      "a new reading is saved in its one spelling",
      are_new_rulings_tidy(before, after) and are_new_reports_tidy(before, after),
    )
    proved require kept_spellings

    kept_readings = tx.keeps_rule(
      "where a printing lacks a song, its readings stay as they are",
      are_omitted_readings_unchanged(before, after),
    )
    proved require kept_readings

    // The indexes keep names and places apart, but would let a lookalike through.
    tx.guard_rule("a new name or detail is saved as it's shown", are_new_names_plain(before, after))

    kept_choirs = tx.keeps_rule(
      "only its conductors choose a choir's printing",
      caller.changes_only_own_choirs(before, after),
    )
    proved require kept_choirs

    kept_programmes = tx.keeps_rule(
      "only its conductors make a programme's choices",
      caller.chooses_only_for_own_choirs(before, after),
    )
    proved require kept_programmes

    // This isn't an invariant, since those may not look inside a choice.
    kept_choices = tx.keeps_rule(
      "a choice has a choir and a song, and names only a printing that holds it",
      are_new_choices_whole(before, after),
    )
    proved require kept_choices

    kept_marks = tx.keeps_rule(
      "changing a programme, or what a printing holds, changes no tick",
      are_ticks_left_alone(before, after),
    )
    proved require kept_marks

    kept_requests = tx.keeps_rule(
      "nobody asks to join in another's name",
      caller.asks_only_for_self(before, after),
    )
    proved require kept_requests

    kept_conductors = tx.keeps_rule(
      "nobody lets themselves into a choir",
      caller.may_change_conductors(before, after),
    )
    proved require kept_conductors

    kept_own_ticks = tx.keeps_rule(
      "conductors tick only for their own choir",
      caller.ticks_only_for_own_choirs(before, after),
    )
    proved require kept_own_ticks

    kept_true_ticks = tx.keeps_rule(
      "a tick records what its revision asked for",
      caller.ticks_what_was_shown(before, after),
    )
    proved require kept_true_ticks

    kept_asked_marks = tx.keeps_rule(
      "a mark is only recorded where the committee has asked for one in that printing",
      are_new_marks_asked_for(before, after),
    )
    proved require kept_asked_marks

    kept_earlier_ticks = tx.keeps_rule(
      "only the latest tick at a place is undone",
      are_only_last_ticks_undone(before, after),
    )
    proved require kept_earlier_ticks

    // This holds because later ids sort after earlier ones, which a proof doesn't know.
    tx.guard_rule("a new tick is the latest at its place", do_new_ticks_come_last(before, after))

    kept_reports = tx.keeps_rule(
      "a report is its sender's own words",
      caller.sends_only_own_reports(before, after),
    )
    proved require kept_reports

    // This isn't an invariant, since those may not look inside a report.
    kept_subjects = tx.keeps_rule(
      "a report has a song, and a printing that holds it",
      do_reports_have_subjects(before, after),
    )
    proved require kept_subjects

    kept_answers = tx.keeps_rule(
      "only the committee answers a report, once",
      caller.may_give_answers(before, after),
    )
    proved require kept_answers

    kept_true_answers = tx.keeps_rule(
      "an answer's correction has the sender's printing marked at the place that she reported",
      do_answers_cover_reports(before, after),
    )
    proved require kept_true_answers

    // The mutations leave these three to be tested here, so each has a message for the person.
    tx.guard_rule(
      "a conductor has a limited number of choirs",
      caller.is_committee or caller.has_room_for_choirs(before, after),
      message: "You can conduct or ask to join 50 choirs at most. Give one up first.",
    )

    tx.guard_rule(
      "a sender has a limited number of reports waiting",
      have_senders_room(before, after),
      message: "You have 500 reports waiting. Send more once some are answered.",
    )

    tx.guard_rule(
      "a place has a limited number of ticks",
      have_places_room(before, after),
      message: "That place has been ticked 100 times. Undo some of those ticks first.",
    )
  }

  // These say that rows agree with one another. A new release tests them on all the saved rows.
  fn invariants(before: State, after: State, edit checks: saved_state.Checks) {
    kept_corrections = checks.keeps_rule(
      "a correction has a song and revisions",
      are_corrections_whole(before, after),
    )
    proved require kept_corrections

    kept_places =
      checks.keeps_rule("no place has two corrections", are_places_distinct(before, after))
    proved require kept_places

    kept_needed =
      checks.keeps_rule("a song or printing that's needed stays", is_nothing_missed(before, after))
    proved require kept_needed

    kept_books =
      checks.keeps_rule("a tick has a choir and a printing", do_ticks_have_books(before, after))
    proved require kept_books

    kept_answers =
      checks.keeps_rule("an answer goes with its report", do_answers_have_reports(before, after))
    proved require kept_answers

    checks.guard_rule("a choir has a printing and a conductor", are_choirs_whole(before, after))
    checks.guard_rule("an omission has a printing and a song", are_omissions_whole(before, after))
    checks.guard_rule("a song's choices go with it", are_no_choices_left(before, after))
  }
}

// Both the rules and the code call what follows, so only its claims would notice a mistake in it.

pub fn State.needs_song(self, id: Str) -> Bool {
  claim every key: Text {
    if @corrections.row(key)?.place.song_id == id { result }
  }

  claim every key: Text {
    if opened(@reports.row(key))?.place.song_id == id { result }
  }

  @corrections.count_by(it => it.song, id) > 0 or @reports.count_by(it => it.song, id) > 0
}

pub fn State.needs_printing(self, id: Str) -> Bool {
  claim every key: Text {
    if @choirs.row(key)?.printing_id == id { result }
  }

  claim every key: TickKey {
    if @ticks.row(key) is not none and key.1 == id { result }
  }

  claim every key: Text {
    if opened(@reports.row(key))?.printing_id == id { result }
  }

  claim every key: ChoiceKey {
    if opened(@choices.row(key))?.printing_id == id { result }
  }

  @choirs.count_by(it => it.printing, id) > 0
    or @choices.count_by(it => it.printing, id) > 0
    or @ticks.count_by(it => it.printing, id) > 0
    or @reports.count_by(it => it.printing, id) > 0
}

// It's also true if there's no such printing or song.
pub fn State.holds(self, printing_id: Str, song_id: Str) -> Bool {
  claim result == (@omissions.row((printing_id, song_id)) is none)

  not @omissions.has((printing_id, song_id))
}

// Whether any choir has a tick at one of the song's corrections in that printing.
pub fn State.is_ticked_in(self, printing_id: Str, song_id: Str) -> Bool {
  claim result == any key: TickKey {
    @ticks.row(key) is not none
      and key.1 == printing_id
      and @corrections.row(key.2)?.place.song_id == song_id
  }

  ids = @corrections.all_with_key(it => it.song, song_id).keys()
  ids.any(id => @has_tick_at(printing_id, id))
}

fn State.has_tick_at(self, printing_id: Str, correction_id: Str) -> Bool {
  claim result == any key: TickKey {
    @ticks.row(key) is not none and key.1 == printing_id and key.2 == correction_id
  }

  @ticks.count_by(it => it.place, (printing_id, correction_id)) > 0
}

pub fn State.is_named_for(self, printing_id: Str, song_id: Str) -> Bool {
  claim result == any key: ChoiceKey {
    key.1 == song_id and opened(@choices.row(key))?.printing_id == printing_id
  }

  @choices.count_by(it => it.named, (printing_id, song_id)) > 0
}

pub fn State.has_report_waiting(self, printing_id: Str, song_id: Str) -> Bool {
  claim result == any id: Text {
    opened(@reports.row(id)) is some(report)
      and report.printing_id == printing_id
      and report.place.song_id == song_id
      and @answers.row(id) is none
  }

  ids = @reports.all_with_key(it => it.subject, (printing_id, song_id)).keys()
  ids.any(id => not @answers.has(id))
}

pub fn State.conducts(self, user_id: Str, choir_id: Str) -> Bool {
  claim result == (@conductors.row((choir_id, user_id)) is not none)

  @conductors.has((choir_id, user_id))
}

// The revision that's in force, with its number.
pub fn State.last_revision(self, correction_id: Str) -> (Int, Revision)? {
  claim if result is some((number, revision)) {
    identical(@revisions.row((correction_id, number)), some(revision))
  }

  claim every other: Int {
    if @revisions.row((correction_id, other)) is not none {
      result is some((number, _)) and other <= number
    }
  }

  newest_first = @revisions.all().under(correction_id).reversed()
  [(key, revision)] = newest_first.limit(1).to_list() else return none
  (key.1, revision)
}

pub fn State.is_in_force(self, correction_id: Str) -> Bool {
  claim result
    == (@last_revision(correction_id) is some((_, last)) and not last.ruling.is_withdrawn)

  @last_revision(correction_id)?.1.ruling.is_withdrawn == false
}

// With their ids, as a singer meets them. One that's at the place itself counts too.
pub fn State.neighbours_in_force(self, place: Place) -> List<(Text, Correction)> {
  claim every found in result {
    @corrections.row(found.0) == found.1
      and found.1.place.is_neighbour_of(place)
      and @is_in_force(found.0)
  }

  claim every id: Text {
    if @corrections.row(id) is some(other)
        and other.place.is_neighbour_of(place)
        and @is_in_force(id) {
      any found in result { found.0 == id }
    }
  }

  in_measure =
    @corrections.all_by(it => it.identity).under((copy place.song_id, place.measure)).to_list()
  prove every id: Text {
    if @corrections.row(id) is some(other)
        and other.place.song_id == place.song_id
        and other.place.measure == place.measure {
      any row in in_measure { row.0 == id }
    }
  }

  found =
    in_measure.filter(((id, other)) => other.place.is_neighbour_of(place) and @is_in_force(id))
  found.sorted_by(((_, other)) => other.place.score_order())
}

// The corrections in force that keep another from coming into force at a place.
pub fn State.clashes_at(self, place: Place) -> List<(Text, Correction)> {
  claim every id: Text {
    (@corrections.row(id) is some(other) and other.place.clashes_with(place) and @is_in_force(id))
      == any found in result { found.0 == id }
  }

  @neighbours_in_force(place).filter(((_, other)) => other.place.clashes_with(place))
}

// Whether this revision or an earlier one has told the printing's owners to write at the place. A
// choir can be told to replace a mark in a printing that's unchecked, but not to make its first.
pub fn State.has_asked_for_pencil(
  self,
  correction_id: Str,
  printing_id: Str,
  through: Int,
) -> Bool {
  claim result == any number in 1..=through {
    @revisions.row((correction_id, number))?.ruling.verdict(printing_id).step(none) is not none
  }

  for number in reverse 1..=through {
    ruling = @revisions.get((correction_id, number))?.ruling else continue
    if ruling.verdict(printing_id).step(pencil: none) is not none { return true }
  }

  false
}

// The tick that says what the books have at a place, with its id.
pub fn State.last_tick(self, books: Books, correction_id: Str) -> (Text, Private<Tick>)? {
  claim if result is some((id, stored)) {
    identical(@ticks.row((books.choir_id, books.printing_id, correction_id, id)), some(stored))
  }

  claim every other: Text {
    if @ticks.row((books.choir_id, books.printing_id, correction_id, other)) is not none {
      result is some((id, _)) and other <= id
    }
  }

  newest_first = @ticks.all().under((books.choir_id, books.printing_id, correction_id)).reversed()
  [(key, stored)] = newest_first.limit(1).to_list() else return none
  (key.3, stored)
}

// What a choir's latest tick at a place recorded.
pub spec fn State.ticked(self, books: Books, correction_id: Str) -> Tick? {
  (_, stored) = try @last_tick(books, correction_id)
  copy stored.read(private_rows.read_as(stored.owner))
}

// What a choir has chosen for a song. It's none if that follows the main printing.
pub spec fn State.chosen(self, choir_id: Str, song_id: Str) -> Choice? {
  opened(@choices.row((choir_id, song_id)))
}
