// A choir's name, main printing and conductors, and the way to remove it.
import calls
import router
import widgets/dialog
import ../../src/choirs { Choir }
import ../../src/conductors
import ../../src/printings
import ./choir_forms { ChoirEditor }
import ./layout { Shell }
import ./team { TeamView }

view ChoirSettingsScreen(id: Text) at "/choirs/{id}/settings" in Shell {
  live settings = await Server.choirs.settings(id)
  live printings = await Server.printings.list()
  live team = await Server.conductors.team(id)
  live name = @settings.choir.details.name

  <title>"Settings for {@name}"</title>
  <header>
    <hgroup><h1>{@name}</h1><p>"Settings"</p></hgroup>
    <a class="button" href="/choirs/{id}">"Back to the list"</a>
  </header>
  <div class="columns">
    if @settings.may_conduct {
      <section class="stack">
        <h2>"Name and main printing"</h2>
        <ChoirEditor choir={@settings.choir} printings={@printings}/>
      </section>
    }
    <TeamView choir_id={id} team={@team}/>
  </div>
  <RemoveChoir choir={@settings.choir}/>
}

view RemoveChoir(choir: Choir) {
  live decision = calls.deciding_on(choir)

  fn remove() {
    is_sure = await dialog.confirm(
      "Remove {choir.details.name}?",
      detail: "The record of its pencil marks goes too, for all of its conductors. This can't be undone.",
      accept: "Remove it",
      is_destructive: true,
    )

    if not is_sure { return }
    await Server.choirs.remove(@decision.seen)
    router.replace("/")
  }

  <p><button class="danger" on.click={await remove()}>"Remove this choir"</button></p>
}
