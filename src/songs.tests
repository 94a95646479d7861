import test_tabs { css }
import server/scenarios { anonymous }
import ./account { joined, signed_in }
import ./main { play }

with scenarios

test "the committee adds, renames and removes songs, which are listed by title" with test_tabs {
  play(() => {
    tab = signed_in("admin").open_tab("/repertoire")
    for title in ["Tuljak", "Koitt"] {
      tab.click("Add a song")
      tab.type("Title", title)
      tab.type("Composer", "Miina Härma")
      tab.click("Save")
    }

    tab.click("Edit Koitt")
    tab.type("Title", "Koit")
    tab.click("Save")
    expect tab.texts(css(".songs strong")) == ["Koit", "Tuljak"]

    tab.click("Remove Koit")
    tab.click("Remove")
    expect tab.texts(css(".songs strong")) == ["Tuljak"]
  })
}

test "a song isn't listed twice, though two composers may share a title" {
  play(() => {
    kai = signed_in("admin")
    _ = kai.send(Server.songs.add(SongDetails { title: "Öö", composer: "Saar" }))
    _ = kai.send(Server.songs.add(SongDetails { title: "Öö", composer: "Tormis" }))
    expect kai.send(Server.songs.add(SongDetails { title: " öö", composer: "saar" })) fails e
      and e.message == "That song is already in the repertoire."
  })
}

test "a conductor reads the repertoire but can't change it, and a visitor can't read it"
    with test_tabs {
  play(() => {
    (ann, details) = (joined("ann"), SongDetails { title: "Koit", composer: "Mihkel Lüdig" })
    song = Song { id: signed_in("admin").send(Server.songs.add(details)), details }
    tab = ann.open_tab("/repertoire")
    expect tab.is_visible("Koit") and tab.count(css("main button")) == 0

    expect ann.send(Server.songs.add(details)) fails e and e.kind is :forbidden
    expect ann.send(Server.songs.remove(Seen.of(song))) fails e and e.kind is :forbidden
    expect ann.send(Server.songs.update(song.id, Edit.of(details, details))) fails e
      and e.kind is :forbidden
    expect anonymous().send(Server.songs.list()) fails e and e.kind is :signed_out
  })
}

// Each of these notes is three characters once it's taken apart for comparing.
test "the longest title and composer fit in the index" {
  play(() => {
    (kai, name) = (signed_in("admin"), "\u{1d160}".repeat(100))
    _ = kai.send(Server.songs.add(SongDetails { title: name, composer: name }))
    expect kai.send(Server.songs.list())[0].details.title == name
  })
}
