// Where the committee records a mistake that it found by itself.
import router
import ../../src/account
import ../../src/printings
import ../../src/songs
import ./layout { Shell }
import ./ruling_forms { NewCorrectionForm }
import ../../src/rulings

view RecordScreen() at "/corrections/new" in Shell {
  live songs = await Server.songs.list()
  live printings = await Server.printings.list()
  live is_on_committee = await Server.account.is_on_committee()

  <title>"Record a correction"</title>
  <h1>"Record a correction"</h1>
  if not @is_on_committee {
    <p class="empty">"Only the repertoire committee records corrections."</p>
  } else if @songs.is_empty() {
    <p class="empty"><a href="/repertoire">"List the festival's songs first."</a></p>
  } else {
    <div class="card form-width">
      <NewCorrectionForm
        songs={@songs}
        printings={@printings}
        on.save={
          id = await Server.rulings.record(value)
          router.replace("/corrections/{id}")
        }
        on.cancel={router.return_to("/corrections")}
      />
    </div>
  }
}
