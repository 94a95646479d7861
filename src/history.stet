// Tells what each revision of a correction changed.
import ./account
import ./printings { Printing }
import ./revisions
import ./state { Ruling, State }

pub data Entry { key number: Int, author: Text, at: Moment, changes: List<Text> }

// Newest first.
pub fn of(db: State, id: Str) -> List<Entry> {
  (saved, all_printings) = (revisions.all_of(db, id), printings.by_name(db))
  var entries = List<Entry>()
  for i, revision in reverse saved {
    changes = match saved.get(i - 1) {
      some(previous) => changes_between(previous.ruling, revision.ruling, all_printings)
      none => ["Recorded “{revision.ruling.reading}” as the right reading."]
    }

    author = account.name_of(db, revision.author_id)
    entries.push(Entry { number: i + 1, author, at: revision.at, changes })
  }

  entries
}

fn changes_between(before: Ruling, after: Ruling, all_printings: [Printing]) -> List<Text> {
  var changes = List<Text>()
  if after.is_withdrawn != before.is_withdrawn {
    changes.push(if after.is_withdrawn { "Withdrew it." } else { "Reinstated it." })
  }

  if after.reading != before.reading {
    changes.push("Changed the reading from “{before.reading}” to “{after.reading}”.")
  }

  for printing in all_printings {
    (name, says) = (printing.details.name, after.printed.get(printing.id))
    if says == before.printed.get(printing.id) { continue }
    changes.push(match says {
      some(reading) => "Found “{reading}” in {name}."
      none => "Left {name} to be checked again."
    })
  }

  if after.note != before.note { changes.push("Changed the note.") }
  if changes.is_empty() {
    changes.push("Changed only a printing that has since been removed.")
  }

  changes
}
