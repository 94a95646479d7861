// The rules that state.stet lists. Each compares the State before a change with the State after it.
// A row is none before it's added, and after it's removed.
part of state

// Whoever is making the change.
type Caller { id: Text, is_committee: Bool }

// A rule may look inside anyone's row, since it shows nothing.
fn opened<T: Copy + Owned>(row: Private<T>?) -> T? {
  stored = try row
  copy stored.read(private_rows.read_as(stored.owner))
}

fn Caller.sets_only_own_name(self, before: State, after: State) -> Bool {
  after.names.all_changes(before.names, (user_id, _, _) => user_id == @id)
}

// A store may hold older ones that aren't, which stay until they're next saved.
fn are_new_names_plain(before: State, after: State) -> Bool {
  after.songs.all_new_values(before.songs, song => song.title, is_plain)
    and after.songs.all_new_values(before.songs, song => song.composer, is_plain)
    and after.printings.all_new_values(before.printings, printing => printing.name, is_plain)
    and after.choirs.all_new_values(before.choirs, choir => choir.name, is_plain)
    and after.corrections.all_new_values(before.corrections, it => it.place.detail, is_plain)
}

fn is_plain(text: Str) -> Bool { as_shown(text) == text }

// ## Corrections

fn is_same_repertoire(before: State, after: State) -> Bool {
  after.songs.all_changes(before.songs, (_, _, _) => false)
    and after.printings.all_changes(before.printings, (_, _, _) => false)
    and after.omissions.all_changes(before.omissions, (_, _, _) => false)
    and after.corrections.all_changes(before.corrections, (_, _, _) => false)
    and after.revisions.all_changes(before.revisions, (_, _, _) => false)
}

fn is_past_unchanged(before: State, after: State) -> Bool {
  after.corrections.all_old_rows(before.corrections, _ => false)
    and after.revisions.all_old_rows(before.revisions, _ => false)
}

fn Caller.signs_own_words(self, before: State, after: State) -> Bool {
  after.revisions.all_changes(before.revisions, (_, _, row) => row is none or row?.author_id == @id)
    and after.answers.all_changes(
      before.answers,
      (_, _, row) => row is none or opened(row)?.author_id == @id,
    )
}

// A store may hold older readings such as "F#". A revision may keep one where it was, or find it in
// a printing if it's the right reading.
fn are_new_rulings_tidy(before: State, after: State) -> Bool {
  after.revisions.all_changes(before.revisions, ((id, _), _, row) => {
    ruling = row?.ruling else return true
    aspect = after.corrections.get(id)?.place.aspect else return false
    previous = before.last_revision(id)?.1.ruling
    (previous?.reading == ruling.reading or is_tidy(aspect, ruling.reading))
      and ruling.printed.all((printing_id, says) => {
        previous?.printed.get(printing_id) == says
          or previous?.reading == says
          or is_tidy(aspect, says)
      })
  })
}

fn are_corrections_whole(before: State, after: State) -> Bool {
  have_songs = after.corrections.all_changes(before.corrections, (id, _, row) => {
    correction = row else return true
    after.songs.has(correction.place.song_id) and after.last_revision(id) is not none
  })

  are_in_sequence = after.revisions.all_changes(before.revisions, ((id, number), _, _) => {
    after.corrections.has(id) and (number == 1 or after.revisions.has((id, number - 1)))
  })

  have_songs and are_in_sequence
}

fn are_places_distinct(before: State, after: State) -> Bool {
  after.corrections.all_changes(before.corrections, (_, _, row) => {
    correction = row else return true
    after.corrections.count_by(it => it.identity, correction.place.identity()) == 1
  })
}

// A correction comes into force when it's recorded, and when it's reinstated. It's compared with
// those that were in force already, and with any other that this change gives a revision.
fn are_no_new_clashes(before: State, after: State) -> Bool {
  after.revisions.all_changes(before.revisions, ((id, _), _, _) => {
    if before.is_in_force(id) or not after.is_in_force(id) { return true }
    place = after.corrections.get(id)?.place else return false
    before.clashes_at(place).all(((other_id, _)) => not after.is_in_force(other_id))
      and after.revisions.all_changes(before.revisions, ((other_id, _), _, _) => {
        other_id == id
          or not after.is_in_force(other_id)
          or after.corrections.get(other_id)?.place.clashes_with(place) == false
      })
  })
}

fn is_nothing_missed(before: State, after: State) -> Bool {
  are_songs_kept = after.songs.all_changes(before.songs, (id, _, row) => {
    row is not none or not after.needs_song(id)
  })

  are_printings_kept = after.printings.all_changes(before.printings, (id, _, row) => {
    row is not none or not after.needs_printing(id)
  })

  are_songs_kept and are_printings_kept
}

// ## What a printing holds

fn are_needed_songs_held(before: State, after: State) -> Bool {
  after.omissions.all_changes(before.omissions, ((printing_id, song_id), _, row) => {
    row is none
      or not (after.is_ticked_in(printing_id, song_id)
        or after.is_named_for(printing_id, song_id)
        or after.has_report_waiting(printing_id, song_id))
  })
}

fn are_omitted_readings_unchanged(before: State, after: State) -> Bool {
  after.revisions.all_changes(before.revisions, ((id, _), _, row) => {
    printed = row?.ruling.printed else return true
    song_id = after.corrections.get(id)?.place.song_id else return false
    if not before.corrections.has(id) {
      return printed.all((printing_id, _) => after.holds(printing_id, song_id))
    }

    earlier = before.last_revision(id)?.1.ruling.printed else return false
    printed.all(
      (printing_id, says) => after.holds(printing_id, song_id) or earlier.get(printing_id) == says
    )
      and earlier.all(
        (printing_id, says) => after.holds(printing_id, song_id) or printed.get(printing_id) == says
      )
  })
}

fn are_omissions_whole(before: State, after: State) -> Bool {
  after.omissions.all_changes(before.omissions, ((printing_id, song_id), _, row) => {
    row is none or (after.printings.has(printing_id) and after.songs.has(song_id))
  })
    and after.printings.all_changes(before.printings, (id, _, row) => {
      row is not none or after.omissions.count_under(id) == 0
    })
    and after.songs.all_changes(before.songs, (id, _, row) => {
      row is not none or after.omissions.count_by(it => it.song, id) == 0
    })
}

// ## Choirs

fn Caller.may_manage(self, db: State, choir_id: Str) -> Bool {
  @is_committee or db.conducts(@id, choir_id)
}

fn Caller.changes_only_own_choirs(self, before: State, after: State) -> Bool {
  after.choirs.all_changes(before.choirs, (choir_id, old_row, new_row) => {
    if new_row is none { return @may_manage(before, choir_id) }
    old_row is none or before.conducts(@id, choir_id)
  })
}

fn Caller.asks_only_for_self(self, before: State, after: State) -> Bool {
  after.join_requests.all_changes(before.join_requests, ((choir_id, user_id), _, row) => {
    user_id == @id or (row is none and @may_manage(before, choir_id))
  })
}

// The caller becomes a conductor only of a new choir. Anyone else has to have asked.
fn Caller.may_change_conductors(self, before: State, after: State) -> Bool {
  after.conductors.all_changes(before.conductors, ((choir_id, user_id), _, row) => {
    if row is none { return @may_manage(before, choir_id) }
    if user_id == @id { return not before.choirs.has(choir_id) }
    @may_manage(before, choir_id) and before.join_requests.has((choir_id, user_id))
  })
}

fn are_choirs_whole(before: State, after: State) -> Bool {
  after.choirs.all_changes(before.choirs, (id, _, _) => is_whole_or_gone(after, id))
    and after.conductors.all_changes(
      before.conductors,
      (key, _, _) => is_whole_or_gone(after, key.0),
    )
}

fn is_whole_or_gone(db: State, choir_id: Str) -> Bool {
  conductors = db.conductors.count_under(choir_id)
  if db.choirs.get(choir_id) is some(choir) {
    return db.printings.has(choir.printing_id) and conductors > 0
  }

  conductors == 0
    and db.join_requests.count_under(choir_id) == 0
    and db.ticks.count_under(choir_id) == 0
    and db.choices.count_under(choir_id) == 0
}

// ## Programmes

// The one exception is that a choice is removed along with its choir or its song.
fn Caller.chooses_only_for_own_choirs(self, before: State, after: State) -> Bool {
  after.choices.all_changes(before.choices, ((choir_id, song_id), _, row) => {
    before.conducts(@id, choir_id)
      or (row is none and not (after.choirs.has(choir_id) and after.songs.has(song_id)))
  })
}

fn are_new_choices_whole(before: State, after: State) -> Bool {
  after.choices.all_changes(before.choices, ((choir_id, song_id), _, row) => {
    stored = row else return true
    choice = stored.read(private_rows.read_as(choir_id)) else return false
    if not (after.choirs.has(choir_id) and after.songs.has(song_id)) { return false }
    printing_id = choice.printing_id else return true
    after.printings.has(printing_id) and after.holds(printing_id, song_id)
  })
}

fn are_no_choices_left(before: State, after: State) -> Bool {
  after.songs.all_changes(before.songs, (id, _, row) => {
    row is not none or after.choices.count_by(it => it.song, id) == 0
  })
}

// A choir's row has its main printing. A choir that's removed takes its ticks with it.
fn are_ticks_left_alone(before: State, after: State) -> Bool {
  are_books_the_same = after.choices.all_changes(before.choices, (_, _, _) => false)
    and after.choirs.all_changes(before.choirs, (_, _, _) => false)
    and after.omissions.all_changes(before.omissions, (_, _, _) => false)

  are_books_the_same
    or after.ticks.all_changes(before.ticks, (key, _, _) => not after.choirs.has(key.0))
}

// ## Ticks

// The one exception is that a choir's ticks are removed along with it.
fn Caller.ticks_only_for_own_choirs(self, before: State, after: State) -> Bool {
  after.ticks.all_changes(before.ticks, ((choir_id, _, _, _), _, row) => {
    before.conducts(@id, choir_id) or (row is none and not after.choirs.has(choir_id))
  })
}

fn Caller.ticks_what_was_shown(self, before: State, after: State) -> Bool {
  after.ticks.all_changes(before.ticks, (key, old_row, new_row) => {
    (choir_id, printing_id, correction_id, _) = key
    stored = new_row else return true
    tick = stored.read(private_rows.read_as(choir_id)) else return false
    shown = after.revisions.get((correction_id, tick.revision)) else return false
    old_row is none
      and tick.conductor_id == @id
      and tick.pencil == shown.ruling.verdict(printing_id).pencil()
  })
}

fn are_new_marks_asked_for(before: State, after: State) -> Bool {
  after.ticks.all_changes(before.ticks, ((_, printing_id, correction_id, _), _, row) => {
    tick = opened(row) else return true
    tick.pencil is none
      or before.has_asked_for_pencil(correction_id, printing_id, through: tick.revision)
  })
}

// Undoing an earlier tick would leave the books' mark as it is. A choir's removal is let off again.
fn are_only_last_ticks_undone(before: State, after: State) -> Bool {
  after.ticks.all_changes(before.ticks, (key, _, row) => {
    row is not none or not after.choirs.has(key.0) or is_last_tick(before, key)
  })
}

// Otherwise an older tick would hide the new one.
fn do_new_ticks_come_last(before: State, after: State) -> Bool {
  after.ticks.all_changes(before.ticks, (key, _, row) => row is none or is_last_tick(after, key))
}

fn is_last_tick(db: State, key: TickKey) -> Bool {
  (choir_id, printing_id, correction_id, id) = key
  db.last_tick(Books { choir_id, printing_id }, correction_id)?.0 == id
}

fn do_ticks_have_books(before: State, after: State) -> Bool {
  after.ticks.all_changes(before.ticks, ((choir_id, printing_id, _, _), _, row) => {
    row is none or (after.choirs.has(choir_id) and after.printings.has(printing_id))
  })
}

// ## Reports

fn Caller.sends_only_own_reports(self, before: State, after: State) -> Bool {
  after.reports.all_changes(before.reports, (_, old_row, new_row) => match (old_row, new_row) {
    (none, some(row)) | (some(row), none) => row.owner == @id
    else => false
  })
}

fn are_new_reports_tidy(before: State, after: State) -> Bool {
  after.reports.all_changes(before.reports, (_, _, row) => {
    Report { place, says, should_be, .. } = opened(row) else return true
    is_tidy(place.aspect, says) and is_tidy(place.aspect, should_be else says)
  })
}

fn do_reports_have_subjects(before: State, after: State) -> Bool {
  after.reports.all_changes(before.reports, (_, _, row) => {
    report = opened(row) else return true
    after.songs.has(report.place.song_id)
      and after.printings.has(report.printing_id)
      and after.holds(report.printing_id, report.place.song_id)
  })
}

fn Caller.may_give_answers(self, before: State, after: State) -> Bool {
  after.answers.all_changes(before.answers, (_, old_row, _) => @is_committee and old_row is none)
}

// This is about the moment of the answer. The committee may change its mind afterward.
fn do_answers_cover_reports(before: State, after: State) -> Bool {
  after.answers.all_changes(before.answers, (id, _, row) => {
    correction_id = opened(row)?.correction_id else return true
    report = opened(after.reports.get(id)) else return false
    (_, revision) = after.last_revision(correction_id) else return false
    after.corrections.get(correction_id) is some(correction)
      and correction.place.covers(report.place)
      and revision.ruling.verdict(report.printing_id).step(pencil: none) is not none
  })
}

fn do_answers_have_reports(before: State, after: State) -> Bool {
  are_for_senders = after.answers.all_changes(before.answers, (id, _, row) => {
    row?.owner == after.reports.get(id)?.owner
  })

  are_reports_kept = after.reports.all_changes(before.reports, (id, _, row) => {
    row is not none or not after.answers.has(id)
  })

  are_for_senders and are_reports_kept
}

// ## Limits
// Anyone may join, so these keep one account from filling the server or the committee's screens.
// Someone who is already past a limit is only kept from adding more. The messages in state.stet
// give these numbers too. A programme needs no limit, since it has one row for a song at most.

const most_choirs = 50
const most_waiting_reports = 500
const most_ticks = 100  // at one place in one choir's books

// Whoever lets her in only turns one of her requests into a choir, so just the caller is counted.
fn Caller.has_room_for_choirs(self, before: State, after: State) -> Bool {
  @choir_count(after) <= max(most_choirs, @choir_count(before))
}

fn Caller.choir_count(self, db: State) -> Int {
  db.conductors.count_by(it => it.user, @id) + db.join_requests.count_by(it => it.user, @id)
}

fn have_senders_room(before: State, after: State) -> Bool {
  after.reports.all_changes(before.reports, (_, _, row) => {
    sender_id = row?.owner else return true
    sent = after.reports.all_with_key(it => it.sender, sender_id).keys()
    sent.count(id => not after.answers.has(id)) <= most_waiting_reports
  })
}

fn have_places_room(before: State, after: State) -> Bool {
  after.ticks.all_changes(before.ticks, ((choir_id, printing_id, correction_id, _), _, row) => {
    row is none or after.ticks.count_under((choir_id, printing_id, correction_id)) <= most_ticks
  })
}
