// A choir's name and printing, and the way to remove it.
import calls
import router
import widgets/dialog
import ../../src/choirs { Choir }
import ../../src/printings
import ./choir_forms { ChoirEditor }
import ./layout { Shell }

view ChoirSettingsScreen(id: Text) at "/choirs/{id}/settings" in Shell {
  live settings = await Server.choirs.settings(id)
  live printings = await Server.printings.list()
  live name = @settings.choir.details.name

  <title>"Settings for {@name}"</title>
  <header>
    <hgroup><h1>{@name}</h1><p>"Settings"</p></hgroup>
    <a class="button" href="/choirs/{id}">"Back to the list"</a>
  </header>
  <div class="columns">
    if @settings.may_conduct {
      <section class="stack">
        <h2>"Name and printing"</h2>
        <ChoirEditor choir={@settings.choir} printings={@printings}/>
      </section>
    }
  </div>
  <section><RemoveChoir choir={@settings.choir}/></section>
}

view RemoveChoir(choir: Choir) {
  live decision = calls.deciding_on(choir)

  fn remove() {
    is_sure = await dialog.confirm(
      "Remove {choir.details.name}?",
      detail: "The record of its pencil marks goes too, for all of its conductors. This can't be undone.",
      accept: "Remove it",
      is_destructive: true,
    )

    if not is_sure { return }
    await Server.choirs.remove(@decision.seen)
    router.replace("/")
  }

  <p><button class="ghost danger" on.click={await remove()}>"Remove this choir"</button></p>
}
