// Text that's pasted from a PDF or a letter brings characters that nobody can see.
import calls { Edit }
import server/scenarios
import ../share/places { Place }
import ../share/typed { Name }
import ./account { joined }
import ./choirs { ChoirDetails }
import ./helpers { Rehearsal, add_choir, add_printing, add_song, open_rehearsal, place_in }
import ./main { play }
import ./printings { PrintingDetails }
import ./songs { SongDetails }

with scenarios

test "a choir isn't told to pencil in what looks just like the print" {
  play(() => {
    elva = open_rehearsal()
    (festival, koit) = (elva.festival, elva.festival.koit())
    _ = festival.record(place_in(koit, 1, :alto, :words), "kal\u{ad}lis", "kallis", second: "")
    _ = festival.record(place_in(koit, 2), "F♯\u{fe0e}4", first: "fis1", second: "")
    expect elva.steps() == ["write F♯4"]
  })
}

test "a conductor who types a space twice is still told that her choir is already here" {
  play(() => {
    elva = open_rehearsal()
    _ = add_choir(elva.conductor, "Tartu Poistekoor", elva.festival.first)
    expect add_choir(joined("bo"), "Tartu  Poistekoor", elva.festival.first) fails e
      and e.message.contains("already here")
  })
}

type NameField =
  | new_title
  | new_composer
  | new_printing
  | new_choir
  | renamed_song
  | renamed_printing
  | renamed_choir
  | detail

// Saves the text in a row that hasn't had it. A renaming takes a new row, which is called `spare`.
fn enter(elva: Rehearsal, field: NameField, typed: Name, spare: Name) {
  (festival, kai) = (elva.festival, elva.festival.committee)
  match field {
    :new_title => _ = add_song(kai, typed, "Anon")
    :new_composer => _ = add_song(kai, "Laul", typed)
    :new_printing => _ = add_printing(kai, typed)
    :new_choir => _ = add_choir(elva.conductor, typed, festival.first)
    :renamed_song => {
      saved = SongDetails { title: spare, composer: "Anon" }
      change = Edit.of(saved, SongDetails { ..saved, title: typed })
      id = kai.send(Server.songs.add(saved))
      returned = kai.send(Server.songs.update(id, change))
      expect returned.title == "Uus laul"
    }
    :renamed_printing => {
      saved = PrintingDetails { name: spare, description: "" }
      change = Edit.of(saved, PrintingDetails { ..saved, name: typed })
      id = kai.send(Server.printings.add(saved))
      returned = kai.send(Server.printings.update(id, change))
      expect returned.name == "Uus laul"
    }
    :renamed_choir => {
      saved = ChoirDetails { name: spare, printing_id: festival.first }
      change = Edit.of(saved, ChoirDetails { ..saved, name: typed })
      id = elva.conductor.send(Server.choirs.add(saved))
      returned = elva.conductor.send(Server.choirs.update(id, change))
      expect returned.name == "Uus laul"
    }
    :detail => {
      _ = festival.record(Place { ..place_in(festival.koit(), 1), detail: typed }, "G4", "F4", "")
    }
  }
}

test "whichever field a name is typed in, one that looks the same is refused after it" {
  field = each(NameField.all)
  lookalikes = ["Uus  laul", "Uus\u{a0}laul", "Uus la\u{ad}ul", "\u{200b}Uus laul\u{200e}"]
  play(() => {
    elva = open_rehearsal()
    enter(elva, field, " Uus\u{2060}\tlaul", spare: "Spare")
    for i, typed in lookalikes {
      expect enter(elva, field, typed, spare: "Spare {i}") fails e
        and e.kind is :invalid
        and (e.message.contains("already") or e.message.contains("has that name"))
    }
  })
}

test "a name or a reading that's wholly invisible is asked for again" {
  play(() => {
    elva = open_rehearsal()
    for i, field in NameField.all.filter(it => it is not :detail) {
      expect enter(elva, field, "\u{200b}", spare: "Spare {i}") fails e
        and e.message == "Enter a name."
    }

    expect elva.festival.record(place_in(elva.festival.koit(), 1), "\u{ad}", "F4", "") fails e
      and (e.message, e.field) == ("Enter a reading.", "wording.reading")
  })
}
