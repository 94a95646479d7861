// Plays a conductor's open programme against a colleague, and keeps count of what she has been
// told.
import test_tabs { BrowserTab, css }
import server/scenarios { wait }
import ../share/selections { Selection }
import ./helpers { Rehearsal, add_song, book_and_leaflet }
import ./main { play }
import ./programmes

with scenarios, test_tabs

table Pick | option: Str     | deed: Str {
  main     | "Main printing" | "to follow the main printing for"
  book     | "Book"          | "Book for"
  leaflet  | "Leaflet"       | "Leaflet for"
  not_sung | "Don't sing it" | "not to sing"
}

// The committee adds a song when it's first chosen for. The titles are in the programme's order.
table Title | text: Str {
  koit      | "Koit"
  kungla    | "Kungla"
}

data Choosing { title: Title, pick: Pick }

data Round {
  before: [Choosing?; 2],  // what the colleague chooses first
  is_away: Bool,           // whether the tab is hidden then, so that it catches up all at once
  hers: [Choosing?; 2],
  during: Choosing?,  // what the colleague chooses while the save's answer is on its way
}

data Song { id: Text, saved: Pick = :main, told: Pick = :main, picked: Pick? = none }

data Desk { bo: Rehearsal, tab: BrowserTab, songs: Map<Title, Song> = Map() }

fn Desk.choice(self, pick: Pick) -> Selection {
  match pick {
    :main => :follow_main
    :book => :named(@bo.festival.first)
    :leaflet => :named(@bo.festival.second)
    :not_sung => :not_sung
  }
}

fn Desk.add_if_missing(edit self, title: Title) {
  if @songs.has(title) { return }
  @songs[title] = Song { id: add_song(@bo.festival.committee, title.text, "Anon") }
}

fn Desk.colleague_chooses(edit self, choosing: Choosing?) {
  Choosing { title, pick } = choosing else return
  @add_if_missing(title)
  @bo.choose(@songs[title].id, @choice(pick))
  @songs[title].saved = pick
}

fn Desk.she_picks(edit self, choosing: Choosing?) {
  Choosing { title, pick } = choosing else return
  @add_if_missing(title)
  wait(3s)
  edit song = @songs[title]
  if pick == (song.picked else song.saved) { return }
  @tab.type("{title.text} (Anon)", pick.option)
  song.picked = if pick == song.saved { none } else { pick }
}

fn Desk.she_saves(edit self, during: Choosing?) {
  if not @songs.any((_, song) => song.picked is not none) { return }
  var news = ""
  for title in Title.all {
    if edit @songs.get(title) is some(song) and song.picked is some(pick) {
      if song.saved == song.told or song.saved == pick { continue }
      news += "Someone else has just chosen {song.saved.deed} {title.text} (Anon). "
      (song.told, song.picked) = (song.saved, none)
    }
  }

  if news == "" {
    for _, edit song in @songs {
      (song.saved, song.picked) = (song.picked else song.saved, none)
    }
  }

  @tab.set_network(:late_reply(2s))
  @tab.click("Save the programme")
  @colleague_chooses(during)
  wait(5s)
  entries = @bo.conductor.send(Server.programmes.of_choir(@bo.id)).entries
  expect entries.map(it => copy it.choice)
    == Title.all.filter_map(title => some(@choice(try @songs.get(title)?.saved)))

  if news != "" {
    expect @tab.texts(css(".form-error"))
      == ["{news}Nothing was saved. Look over the programme, and save it again."]
    return
  }

  // A save leads to the list, and she opens the programme afresh from there.
  @tab.click("Programme")
  for _, edit song in @songs { song.told = song.saved }
}

fn play_rounds(rounds: [Round]) {
  play(() => {
    elva = book_and_leaflet(song_count: 0).open_elva()
    var desk = Desk {
      bo: elva.second_conductor(),
      tab: elva.conductor.open_tab("/choirs/{elva.id}/programme"),
    }

    for round in rounds {
      if round.is_away { desk.tab.hide() }
      for choosing in round.before { desk.colleague_chooses(choosing) }
      if round.is_away { desk.tab.show() }
      wait(3s)
      for choosing in round.hers { desk.she_picks(choosing) }
      desk.she_saves(round.during)
    }
  })
}

test "a save is refused just if it would replace a choice that she hasn't been told of" (
  rounds: [Round; 6],
) {
  set_time_limit(5m)
  play_rounds(rounds)
}

test "neither the festival's first song, nor a choice made behind a refusal, counts as seen" {
  drop = Round {
    before: [none, none],
    is_away: false,
    hers: [Choosing { title: :koit, pick: :not_sung }, none],
    during: none,
  }

  first = Round {
    ..drop,
    before: [Choosing { title: :koit, pick: :leaflet }, none],
    is_away: true,
    during: Choosing { title: :koit, pick: :book },
  }

  play_rounds([first, drop, drop])
}
