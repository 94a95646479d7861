// Where a conductor adds her choir.
import ../../src/printings
import ./choir_forms { NewChoirForm }
import ./layout { Shell }

view NewChoirScreen() at "/choirs/new" in Shell {
  live printings = await Server.printings.list()

  <title>"Add a choir"</title>
  <h1>"Add a choir"</h1>
  <div class="columns">
    <section class="wide stack">
      <h2>"A choir that's new here"</h2>
      if @printings.is_empty() {
        <p class="empty">"The committee hasn't listed the printings yet. Come back when it has."</p>
      } else {
        <NewChoirForm printings={@printings}/>
      }
    </section>
  </div>
}
