// The rows that State's tables hold, and the indexes that find them.
part of state

pub type UserName = Text
  where not it.is_blank() and it.char_count() <= 100, "Enter a name of up to 100 characters."

pub data Song { title: Name, composer: Name }

// One poem may have been set by several composers, so a title alone doesn't tell songs apart.
pub fn Song.identity(self) -> (Text, Text) {
  (unicode.name_key(@title), unicode.name_key(@composer))
}

pub data SongIndexes { identity: store.Index<(Text, Text)> }

pub SongIndexes is store.Indexes<Text, Song> {
  fn add_keys(edit self, _id: Text, song: Song) { @identity.add_unique(song.identity()) }
}

pub data Printing { name: Name, description: Remark }
pub data PrintingIndexes { name: store.Index<Text> }

pub PrintingIndexes is store.Indexes<Text, Printing> {
  fn add_keys(edit self, _id: Text, printing: Printing) {
    @name.add_unique(unicode.name_key(printing.name))
  }
}

// The ids of a printing and of a song that it lacks. A printing holds every other song.
pub type OmissionKey = (Text, Text)

pub data Omission {}
pub data OmissionIndexes { song: store.Index<Text> }

pub OmissionIndexes is store.Indexes<OmissionKey, Omission> {
  fn add_keys(edit self, key: OmissionKey, _omission: Omission) { @song.add(key.1) }
}

// What has been said about the place is in its revisions.
pub data Correction { place: Place }

pub data CorrectionIndexes { identity: store.Index<(Text, Int, Text)>, song: store.Index<Text> }

pub CorrectionIndexes is store.Indexes<Text, Correction> {
  fn add_keys(edit self, _id: Text, correction: Correction) {
    @identity.add_unique(correction.place.identity())
    @song.add(correction.place.song_id)
  }
}

// All that the committee says about one place.
pub data Ruling {
  reading: Reading,
  printed: Map<Text, Reading>,  // By printing. One that nobody has looked at is left out.
  note: Remark,
  is_withdrawn: Bool = false,
}

pub fn Ruling.verdict(self, printing_id: Str) -> Verdict {
  claim if @is_withdrawn { result.right is none } else { result.right == @reading }
  claim result.printed == @printed.get(printing_id)

  Verdict {
    right: if @is_withdrawn { none } else { copy @reading },
    printed: copy @printed.get(printing_id),
  }
}

pub data Revision { ruling: Ruling, author_id: Text, at: Moment }

// `printing_id` is its main printing.
pub data Choir { name: Name, printing_id: Text }
pub data ChoirIndexes { name: store.Index<Text>, printing: store.Index<Text> }

pub ChoirIndexes is store.Indexes<Text, Choir> {
  fn add_keys(edit self, _id: Text, choir: Choir) {
    @name.add_unique(unicode.name_key(choir.name))
    @printing.add(choir.printing_id)
  }
}

// The ids of a choir and of a song. A song that has no row follows the main printing.
pub type ChoiceKey = (Text, Text)

// The printing that the choir has named for the song, or none if it doesn't sing it.
pub data Choice { printing_id: Text? }

pub data ChoiceIndexes {
  song: store.Index<Text>,
  printing: store.Index<Text>,
  named: store.Index<(Text, Text)>,  // by printing and song
}

pub ChoiceIndexes is store.Indexes<ChoiceKey, Private<Choice>> {
  fn add_keys(edit self, key: ChoiceKey, stored: Private<Choice>) {
    @song.add(key.1)
    printing_id = stored.read_for_index(@printing).printing_id else return
    @printing.add(printing_id)
    @named.add((copy printing_id, copy key.1))
  }
}

// The ids of a choir and of a user.
pub type MemberKey = (Text, Text)

pub data Conductor { since: Moment }
pub data ConductorIndexes { user: store.Index<Text> }

pub ConductorIndexes is store.Indexes<MemberKey, Conductor> {
  fn add_keys(edit self, key: MemberKey, _conductor: Conductor) { @user.add(key.1) }
}

pub data JoinRequest { email: Text }
pub data JoinIndexes { user: store.Index<Text> }

pub JoinIndexes is store.Indexes<MemberKey, Private<JoinRequest>> {
  fn add_keys(edit self, key: MemberKey, _request: Private<JoinRequest>) { @user.add(key.1) }
}

// One choir's copies of one printing. Pencil marks belong to these.
pub data Books { choir_id: Text, printing_id: Text }

// The ids of the choir, the printing, the correction and the tick. Later ticks sort last.
pub type TickKey = (Text, Text, Text, Text)

pub fn Books.key(self, correction_id: Str, tick_id: Str) -> TickKey {
  (@choir_id, @printing_id, correction_id, tick_id)
}

// `pencil` is the mark that the singers were left with. It's none if they only erased one.
pub data Tick { revision: Int, pencil: Text?, conductor_id: Text, at: Moment }

pub data TickIndexes {
  printing: store.Index<Text>,
  place: store.Index<(Text, Text)>,  // by printing and correction
}

pub TickIndexes is store.Indexes<TickKey, Private<Tick>> {
  fn add_keys(edit self, key: TickKey, _tick: Private<Tick>) {
    @printing.add(key.1)
    @place.add((copy key.1, copy key.2))
  }
}

pub data Report {
  place: Place,
  printing_id: Text,
  says: Reading,
  should_be: Reading?,
  comment: Remark,
  at: Moment,
}

pub data ReportIndexes {
  sender: store.Index<Text>,
  song: store.Index<Text>,
  printing: store.Index<Text>,
  subject: store.Index<(Text, Text)>,  // by printing and song
}

pub ReportIndexes is store.Indexes<Text, Private<Report>> {
  fn add_keys(edit self, _id: Text, stored: Private<Report>) {
    report = stored.read_for_index(@song)
    @sender.add(stored.owner)
    @song.add(report.place.song_id)
    @printing.add(report.printing_id)
    @subject.add((copy report.printing_id, copy report.place.song_id))
  }
}

// `correction_id` is none if the report was declined.
pub data Answer { correction_id: Text?, reply: Remark, author_id: Text, at: Moment }
