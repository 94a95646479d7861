// Where a conductor adds her choir, or asks to join one.
import ../../src/conductors
import ../../src/printings
import ./choir_forms { NewChoirForm }
import ./join_form { JoinForm }
import ./layout { Shell }

view NewChoirScreen() at "/choirs/new" in Shell {
  live printings = await Server.printings.list()
  live directory = await Server.conductors.directory()

  <title>"Add a choir"</title>
  <h1>"Add a choir"</h1>
  <div class="columns">
    <section class="stack">
      <h2>"A choir that's new here"</h2>
      if @printings.is_empty() {
        <p class="empty">"The committee hasn't listed the printings yet. Come back when it has."</p>
      } else {
        <NewChoirForm printings={@printings}/>
      }
    </section>
    if not @directory.is_empty() {
      <section class="stack">
        <h2>"A choir that a colleague has added"</h2>
        <JoinForm choirs={@directory}/>
      </section>
    }
  </div>
}
