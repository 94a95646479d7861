// What the server saves, and the rules that every change has to follow.
import unicode
import server/members
import server/private_rows { Private }
import server/saved_state
import server/store
import ../share/places { Place }
import ../share/readings { Reading }
import ../share/typed { Name, Remark }
import ./pencil { Verdict }
import ./roles { Role }

pub type UserName = Text
  where not it.is_blank() and it.char_count() <= 100, "Enter a name of up to 100 characters."

pub data Song { title: Name, composer: Name }

// One poem may have been set by several composers, so a title alone doesn't tell songs apart.
pub fn Song.identity(self) -> (Text, Text) {
  (unicode.name_key(@title), unicode.name_key(@composer))
}

pub data SongIndexes { identity: store.Index<(Text, Text)> }

pub SongIndexes is store.Indexes<Text, Song> {
  fn add_keys(edit self, _id: Text, song: Song) { @identity.add_unique(song.identity()) }
}

pub data Printing { name: Name, description: Remark }
pub data PrintingIndexes { name: store.Index<Text> }

pub PrintingIndexes is store.Indexes<Text, Printing> {
  fn add_keys(edit self, _id: Text, printing: Printing) {
    @name.add_unique(unicode.name_key(printing.name))
  }
}

// What has been said about the place is in its revisions.
pub data Correction { place: Place }

pub data CorrectionIndexes { identity: store.Index<(Text, Int, Text)>, song: store.Index<Text> }

pub CorrectionIndexes is store.Indexes<Text, Correction> {
  fn add_keys(edit self, _id: Text, correction: Correction) {
    @identity.add_unique(correction.place.identity())
    @song.add(correction.place.song_id)
  }
}

// All that the committee says about one place.
pub data Ruling {
  reading: Reading,
  printed: Map<Text, Reading>,  // By printing. One that nobody has looked at is left out.
  note: Remark,
  is_withdrawn: Bool = false,
}

pub fn Ruling.verdict(self, printing_id: Str) -> Verdict {
  claim if @is_withdrawn { result.right is none } else { result.right == @reading }
  claim result.printed == @printed.get(printing_id)

  Verdict {
    right: if @is_withdrawn { none } else { copy @reading },
    printed: copy @printed.get(printing_id),
  }
}

pub data Revision { ruling: Ruling, author_id: Text, at: Moment }

pub data Choir { name: Name, printing_id: Text }
pub data ChoirIndexes { name: store.Index<Text>, printing: store.Index<Text> }

pub ChoirIndexes is store.Indexes<Text, Choir> {
  fn add_keys(edit self, _id: Text, choir: Choir) {
    @name.add_unique(unicode.name_key(choir.name))
    @printing.add(choir.printing_id)
  }
}

// The ids of a choir and of a user.
pub type MemberKey = (Text, Text)

pub data Conductor { since: Moment }
pub data ConductorIndexes { user: store.Index<Text> }

pub ConductorIndexes is store.Indexes<MemberKey, Conductor> {
  fn add_keys(edit self, key: MemberKey, _conductor: Conductor) { @user.add(key.1) }
}

pub data JoinRequest { email: Text }
pub data JoinIndexes { user: store.Index<Text> }

pub JoinIndexes is store.Indexes<MemberKey, Private<JoinRequest>> {
  fn add_keys(edit self, key: MemberKey, _request: Private<JoinRequest>) { @user.add(key.1) }
}

// One choir's copies of one printing. Pencil marks belong to these.
pub data Books { choir_id: Text, printing_id: Text }

// The ids of the choir, the printing, the correction and the tick. Later ticks sort last.
pub type TickKey = (Text, Text, Text, Text)

pub fn Books.key(self, correction_id: Str, tick_id: Str) -> TickKey {
  (@choir_id, @printing_id, correction_id, tick_id)
}

// `pencil` is the mark that the singers were left with. It's none if they only erased one.
pub data Tick { revision: Int, pencil: Text?, conductor_id: Text, at: Moment }

pub data TickIndexes { printing: store.Index<Text> }

pub TickIndexes is store.Indexes<TickKey, Private<Tick>> {
  fn add_keys(edit self, key: TickKey, _tick: Private<Tick>) { @printing.add(key.1) }
}

pub data Report {
  place: Place,
  printing_id: Text,
  says: Reading,
  should_be: Reading?,
  comment: Remark,
  at: Moment,
}

pub data ReportIndexes {
  sender: store.Index<Text>,
  song: store.Index<Text>,
  printing: store.Index<Text>,
}

pub ReportIndexes is store.Indexes<Text, Private<Report>> {
  fn add_keys(edit self, _id: Text, stored: Private<Report>) {
    report = stored.read_for_index(@song)
    @sender.add(stored.owner)
    @song.add(report.place.song_id)
    @printing.add(report.printing_id)
  }
}

// `correction_id` is none if the report was declined.
pub data Answer { correction_id: Text?, reply: Remark, author_id: Text, at: Moment }

pub type State {
  // By user id. Show these to others, and not email addresses.
  pub names: store.Table<Text, UserName> = store.Table(),
  pub songs: store.Table<Text, Song, store.InMemory, SongIndexes> = store.Table(),
  pub printings: store.Table<Text, Printing, store.InMemory, PrintingIndexes> = store.Table(),
  pub corrections: store.Table<Text, Correction, store.InMemory, CorrectionIndexes> = store.Table(),
  pub revisions: store.Table<(Text, Int), Revision> = store.Table(),  // by correction and number
  pub choirs: store.Table<Text, Choir, store.InMemory, ChoirIndexes> = store.Table(),
  pub conductors: store.Table<MemberKey, Conductor, store.InMemory, ConductorIndexes> =
    store.Table(),

  // These two are owned by their choir.
  pub join_requests: store.Table<MemberKey, Private<JoinRequest>, store.InMemory, JoinIndexes> =
    store.Table(),
  pub ticks: store.Table<TickKey, Private<Tick>, store.InMemory, TickIndexes> = store.Table(),

  // A report and its answer have the same id, and are owned by whoever sent the report.
  pub reports: store.Table<Text, Private<Report>, store.InMemory, ReportIndexes> = store.Table(),
  pub answers: store.Table<Text, Private<Answer>> = store.Table(),
}

pub State is store.Tables

pub const database = saved_state.Database<State>.new()

// Users sign in with an email address that they've shown is theirs. Their session is in a cookie.
pub const store_options: saved_state.Options = saved_state.Options {
  members: members.Options {
    token_transport: :cookie,
    names: :confirmed_emails,
    top_role: Role.admin.rank(),  // so that an admin who leaves can be removed by another
  },
}

pub State is saved_state.Stored {
  keeps_members = true
  keeps_jobs = true
  staff_role = Role.committee.rank()  // The lowest rank for an export that takes `Staff`.

  // This runs after every change. If a rule is broken, nothing is saved. `stet prove` shows that no
  // mutation can break one that has a `proved require`.
  fn rules(before: State, after: State, edit tx: saved_state.Tx) {
    State {
      names,
      songs,
      printings,
      corrections,
      revisions,
      choirs,
      conductors,
      join_requests,
      ticks,
      reports,
      answers,
    } = after

    is_committee = tx.role >= Role.committee.rank()

    only_own_name = names.all_changes(before.names, (member_id, _, _) => member_id == tx.user_id)
    tx.guard_rule("only the committee can set someone else's name", only_own_name or is_committee)

    is_same_repertoire = songs.all_changes(before.songs, (_, _, _) => false)
      and printings.all_changes(before.printings, (_, _, _) => false)
    kept_repertoire =
      tx.keeps_rule("only the committee changes the repertoire", is_committee or is_same_repertoire)
    proved require kept_repertoire

    are_same_corrections = corrections.all_changes(before.corrections, (_, _, _) => false)
      and revisions.all_changes(before.revisions, (_, _, _) => false)
    kept_corrections =
      tx.keeps_rule("only the committee makes corrections", is_committee or are_same_corrections)
    proved require kept_corrections

    is_past_fixed = corrections.all_old_rows(before.corrections, _ => false)
      and revisions.all_old_rows(before.revisions, _ => false)
    kept_past = tx.keeps_rule("a correction never moves, and its past never changes", is_past_fixed)
    proved require kept_past

    only_own_choirs = choirs.all_changes(before.choirs, (id, old_choir, new_choir) => {
      old_choir is none or before.conducts(tx.user_id, id) or (new_choir is none and is_committee)
    })

    kept_choirs = tx.keeps_rule("only its conductors choose a choir's printing", only_own_choirs)
    proved require kept_choirs

    only_own_requests = join_requests.all_changes(before.join_requests, (key, _, row) => {
      key.1 == tx.user_id or (row is none and (is_committee or before.conducts(tx.user_id, key.0)))
    })

    kept_requests = tx.keeps_rule("nobody asks to join in another's name", only_own_requests)
    proved require kept_requests

    are_conductors_let_in = conductors.all_changes(before.conductors, (key, _, row) => {
      may_manage = is_committee or before.conducts(tx.user_id, key.0)
      if row is none { return may_manage }
      if key.1 == tx.user_id { return not before.choirs.has(key.0) }
      may_manage and before.join_requests.has(key)
    })

    kept_conductors = tx.keeps_rule("nobody lets themselves into a choir", are_conductors_let_in)
    proved require kept_conductors

    only_own_ticks = ticks.all_changes(before.ticks, (key, _, row) => {
      before.conducts(tx.user_id, key.0) or (row is none and not choirs.has(key.0))
    })

    kept_own_ticks = tx.keeps_rule("conductors tick only for their own choir", only_own_ticks)
    proved require kept_own_ticks

    are_ticks_true = ticks.all_changes(before.ticks, (key, old_row, new_row) => {
      stored = new_row else return true
      tick = stored.read(private_rows.read_as(key.0)) else return false
      shown = revisions.get((key.2, tick.revision)) else return false
      old_row is none
        and tick.conductor_id == tx.user_id
        and tick.pencil == shown.ruling.verdict(key.1).pencil()
    })

    kept_true_ticks = tx.keeps_rule("a tick records what its revision asked for", are_ticks_true)
    proved require kept_true_ticks

    only_own_reports = reports.all_changes(before.reports, (_, old_row, new_row) => {
      match (old_row, new_row) {
        (none, some(row)) | (some(row), none) => row.owner == tx.user_id
        else => false
      }
    })

    kept_reports = tx.keeps_rule("a report is its sender's own words", only_own_reports)
    proved require kept_reports

    is_first_answer =
      answers.all_changes(before.answers, (_, old_row, _) => is_committee and old_row is none)
    kept_answers = tx.keeps_rule("only the committee answers a report, once", is_first_answer)
    proved require kept_answers
  }

  // These say that rows agree with one another. A new release tests them on all the saved rows.
  fn invariants(before: State, after: State, edit checks: saved_state.Checks) {
    State {
      songs,
      printings,
      corrections,
      revisions,
      choirs,
      conductors,
      ticks,
      reports,
      answers,
      ..,
    } = after

    are_corrections_whole = corrections.all_changes(before.corrections, (id, _, row) => {
      correction = row else return true
      songs.has(correction.place.song_id) and revisions.has((id, 1))
    })

    checks.guard_rule("a correction has a song and a revision", are_corrections_whole)

    are_in_sequence = revisions.all_changes(before.revisions, ((id, number), _, _) => {
      corrections.has(id) and (number == 1 or revisions.has((id, number - 1)))
    })

    checks.guard_rule("a correction's revisions are numbered from 1", are_in_sequence)

    are_songs_kept =
      songs.all_changes(before.songs, (id, _, _) => songs.has(id) or not after.needs_song(id))
    checks.guard_rule("a song that's needed isn't removed", are_songs_kept)

    are_printings_kept = printings.all_changes(before.printings, (id, _, _) => {
      printings.has(id) or not after.needs_printing(id)
    })

    checks.guard_rule("a printing that's needed isn't removed", are_printings_kept)

    are_choirs_whole = choirs.all_changes(before.choirs, (id, _, _) => after.is_choir_whole(id))
      and conductors.all_changes(before.conductors, (key, _, _) => after.is_choir_whole(key.0))
    checks.guard_rule("a choir has a printing and a conductor, or else is gone", are_choirs_whole)

    have_books = ticks.all_changes(before.ticks, (key, _, row) => {
      row is none or (choirs.has(key.0) and printings.has(key.1))
    })

    checks.guard_rule("a tick has a choir and a printing", have_books)

    have_reports = answers.all_changes(
      before.answers,
      (id, _, row) => row?.owner == reports.get(id)?.owner,
    )
      and reports.all_changes(
        before.reports,
        (id, _, row) => row is not none or not answers.has(id),
      )
    checks.guard_rule("an answer has a report, and is for its sender", have_reports)
  }
}

pub fn State.needs_song(self, id: Str) -> Bool {
  @corrections.count_by(it => it.song, id) > 0 or @reports.count_by(it => it.song, id) > 0
}

pub fn State.needs_printing(self, id: Str) -> Bool {
  @choirs.count_by(it => it.printing, id) > 0
    or @ticks.count_by(it => it.printing, id) > 0
    or @reports.count_by(it => it.printing, id) > 0
}

pub fn State.conducts(self, user_id: Str, choir_id: Str) -> Bool {
  // The rules and the code both call this, so only this claim would notice a mistake in it.
  claim result == (@conductors.row((choir_id, user_id)) is not none)

  @conductors.has((choir_id, user_id))
}

fn State.is_choir_whole(self, id: Str) -> Bool {
  choir = @choirs.get(id)
    else return @conductors.count_under(id) == 0
      and @join_requests.count_under(id) == 0
      and @ticks.count_under(id) == 0
  @printings.has(choir.printing_id) and @conductors.count_under(id) > 0
}
