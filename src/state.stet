// What the server saves, and the rules that every change has to follow.
import unicode
import server/members
import server/saved_state
import server/store
import ../share/typed { Name, Remark }
import ./roles { Role }

pub type UserName = Text
  where not it.is_blank() and it.char_count() <= 100, "Enter a name of up to 100 characters."

pub data Song { title: Name, composer: Name }

// One poem may have been set by several composers, so a title alone doesn't tell songs apart.
pub fn Song.identity(self) -> (Text, Text) {
  (unicode.name_key(@title), unicode.name_key(@composer))
}

pub data SongIndexes { identity: store.Index<(Text, Text)> }

pub SongIndexes is store.Indexes<Text, Song> {
  fn add_keys(edit self, _id: Text, song: Song) { @identity.add_unique(song.identity()) }
}

pub data Printing { name: Name, description: Remark }
pub data PrintingIndexes { name: store.Index<Text> }

pub PrintingIndexes is store.Indexes<Text, Printing> {
  fn add_keys(edit self, _id: Text, printing: Printing) {
    @name.add_unique(unicode.name_key(printing.name))
  }
}

pub type State {
  // By user id. Show these to others, and not email addresses.
  pub names: store.Table<Text, UserName> = store.Table(),
  pub songs: store.Table<Text, Song, store.InMemory, SongIndexes> = store.Table(),
  pub printings: store.Table<Text, Printing, store.InMemory, PrintingIndexes> = store.Table(),
}

pub State is store.Tables

pub const database = saved_state.Database<State>.new()

// Users sign in with an email address that they've shown is theirs. Their session is in a cookie.
pub const store_options: saved_state.Options = saved_state.Options {
  members: members.Options {
    token_transport: :cookie,
    names: :confirmed_emails,
    top_role: Role.admin.rank(),  // so that an admin who leaves can be removed by another
  },
}

pub State is saved_state.Stored {
  keeps_members = true
  keeps_jobs = true
  staff_role = Role.committee.rank()  // The lowest rank for an export that takes `Staff`.

  // This runs after every change. If a rule is broken, nothing is saved. `stet prove` shows that no
  // mutation can break one that has a `proved require`.
  fn rules(before: State, after: State, edit tx: saved_state.Tx) {
    State { names, songs, printings } = after
    is_committee = tx.role >= Role.committee.rank()

    only_own_name = names.all_changes(before.names, (member_id, _, _) => member_id == tx.user_id)
    tx.guard_rule("only the committee can set someone else's name", only_own_name or is_committee)

    is_same_repertoire = songs.all_changes(before.songs, (_, _, _) => false)
      and printings.all_changes(before.printings, (_, _, _) => false)
    kept_repertoire =
      tx.keeps_rule("only the committee changes the repertoire", is_committee or is_same_repertoire)
    proved require kept_repertoire
  }
}
