// A choir's programme: which songs it sings, and from which printing.
import calls
import router
import widgets/toasts
import ../../share/selections { Selection }
import ../../src/printings { Printing }
import ../../src/programmes { Entry, Programme }
import ./layout { Shell }
import ./programme_draft { ProgrammeDraft }

view ProgrammeScreen(id: Text) at "/choirs/{id}/programme" in Shell {
  live programme = await Server.programmes.of_choir(id)
  live printings = await Server.printings.list()
  live main = copy @printings.first_where(it => it.id == @programme.main_printing_id)

  // What she has seen outlasts the form, which isn't drawn while the festival has no songs.
  var draft = ProgrammeDraft(@programme.entries)

  task drop_picks_with_the_form {
    run while @programme.entries.is_empty() or @main is none

    @draft.drop_picks()
  }

  <title>"Programme for {@programme.choir}"</title>
  <header>
    <hgroup><h1>{@programme.choir}</h1><p>"Programme"</p></hgroup>
    <a class="button" href="/choirs/{id}">"Back to the list"</a>
  </header>
  if not @programme.may_choose {
    <p class="alert">
      "You're looking on as the committee. Only the choir's conductors can choose."
    </p>
  }
  if @programme.entries.is_empty() {
    <p class="empty">"The committee hasn't listed any songs yet."</p>
  } else if @main is some(main) {
    <ProgrammeForm
      choir_id={id}
      programme={@programme}
      main={main}
      printings={@printings}
      draft={edit @draft}
    />
  }
}

// This doesn't use `editing.Draft`, which would stop her save for a colleague's change to any song.
view ProgrammeForm(
  choir_id: Text,
  programme: Programme,
  main: Printing,
  printings: [Printing],
  edit draft: ProgrammeDraft,
) {
  live sung = programme.entries.count(entry => {
    is_sung(@draft.picked.get(entry.song.id) else entry.choice, entry.song.id, main)
  })

  // On a phone, the nav is just under the button that saves.
  task keep_unsaved_choices {
    run while not @draft.picked.is_empty()

    await router.ask_before_leaving("Leave without saving the programme?")
  }

  fn save() {
    await Server.programmes.choose(choir_id, @draft.changes(programme.entries)) catch error {
      refusal = selections.refusal_in(error) else fail error
      @draft.note_refusal(refusal)

      // This names no field, since putting the refused songs back would wipe a message there.
      reasons = refusal.reasons.join(" ")
      fail calls.invalid("{reasons} Nothing was saved. Look over the programme, and save it again.")
    }

    toasts.show("Saved the programme", kind: :success)
    router.push("/choirs/{choir_id}")
  }

  <form class="form-width" on.submit={await save()}>
    <p class="muted">
      "The main printing is {main.details.name}. Pencil marks stay with the books, and count again if you go back to them."
    </p>
    <ul class="programme">
      for entry in programme.entries key entry.song.id {
        <SongRow
          entry={entry}
          picked={@draft.picked.get(entry.song.id)}
          main={main}
          printings={printings}
          may_choose={programme.may_choose}
          on.pick={@draft.pick(entry, value)}
        />
      }
    </ul>
    <footer>
      if programme.may_choose { <button class="primary">"Save the programme"</button> }
      <span role="status">"{@sung} of {programme.entries.size.with_noun("song", "songs")}"</span>
    </footer>
  </form>
}

fn is_sung(choice: Selection, song_id: Str, main: Printing) -> Bool {
  match choice {
    :follow_main => not main.lacks.has(song_id)
    :named(_) => true
    :not_sung => false
  }
}

view SongRow(
  entry: Entry,
  picked: Selection?,
  main: Printing,
  printings: [Printing],
  may_choose: Bool,
  on.pick: Selection,
) {
  live song = entry.song
  live choice = picked else entry.choice
  live options = options_for(@song.id, main, printings)

  <li class.unsung={not is_sung(@choice, @song.id, main)} class.changed={picked is not none}>
    <label>
      <span><strong>{@song.details.title}</strong> <small>{@song.details.composer}</small></span>
      <select
        aria-label="{@song.details.title} ({@song.details.composer})"
        disabled={not may_choose}
        value={option_value(@choice)}
        on.change={
          if @options.first_where(it => option_value(it.choice) == value) is some(option) {
            on.pick(option.choice)
          }
        }
      >
        for option in @options key option_value(option.choice) {
          <option value={option_value(option.choice)}>{option.label}</option>
        }
        if not @options.any(it => it.choice == @choice) {
          <option value={option_value(@choice)}>"A printing that no longer holds it"</option>
        }
      </select>
    </label>
  </li>
}

data Option { choice: Selection, label: Text }

fn options_for(song_id: Str, main: Printing, printings: [Printing]) -> List<Option> {
  following = if main.lacks.has(song_id) { "Not in main printing" } else { "Main printing" }
  holders = printings.filter(printing => not printing.lacks.has(song_id))
  var options: List<Option> = [Option { choice: :follow_main, label: following }]
  for it in holders {
    options.push(Option { choice: :named(it.id), label: it.details.name })
  }

  options.push(Option { choice: :not_sung, label: "Don't sing it" })
  options
}

fn option_value(choice: Selection) -> Text {
  match choice {
    :follow_main => "main"
    :named(printing_id) => "from {printing_id}"
    :not_sung => "none"
  }
}
