// The festival's songs and printings.
import ../../src/account
import ./layout { Shell }
import ./printing_list { PrintingList }
import ./song_list { SongList }
import ../../src/songs
import ../../src/printings

view RepertoireScreen() at "/repertoire" in Shell {
  live songs = await Server.songs.list()
  live printings = await Server.printings.list()
  live may_edit = await Server.account.is_on_committee()

  <title>"Repertoire"</title>
  <header>
    <hgroup>
      <h1>"Repertoire"</h1>
      <p>"The festival's songs, and the printings that choirs have of them."</p>
    </hgroup>
  </header>
  <div class="columns">
    <SongList songs={@songs} printings={@printings} may_edit={@may_edit}/>
    <PrintingList printings={@printings} songs={@songs} may_edit={@may_edit}/>
  </div>
}
