// A choir's programme: which songs it sings, and from which printing.
import calls { CallError, Problem }
import json
import router
import widgets/toasts
import ../../src/printings { Printing }
import ../../src/programmes { Change, Choice, Entry, Programme }
import ./layout { Shell }

view ProgrammeScreen(id: Text) at "/choirs/{id}/programme" in Shell {
  live programme = await Server.programmes.of_choir(id)
  live printings = await Server.printings.list()

  // By song: its choice when the screen was opened, or the last that a refusal named. This doesn't
  // follow a colleague's save, which she may not have noticed, and it outlasts the form.
  var seen = Map.of(@programme.entries, entry => (copy entry.song.id, copy entry.choice))

  <title>"Programme for {@programme.choir}"</title>
  <header>
    <hgroup><h1>{@programme.choir}</h1><p>"Programme"</p></hgroup>
    <a class="button" href="/choirs/{id}">"Back to the list"</a>
  </header>
  if not @programme.may_choose {
    <p class="alert">
      "You're looking on as the committee. Only the choir's conductors can choose."
    </p>
  }
  if @programme.entries.is_empty() {
    <p class="empty">"The committee hasn't listed any songs yet."</p>
  } else if @printings.first_where(it => it.id == @programme.main_printing_id) is some(main) {
    <ProgrammeForm
      choir_id={id}
      programme={@programme}
      main={main}
      printings={@printings}
      seen={edit @seen}
    />
  }
}

// This doesn't edit a draft, which would stop her save for a colleague's change to any song.
view ProgrammeForm(
  choir_id: Text,
  programme: Programme,
  main: Printing,
  printings: [Printing],
  edit seen: Map<Text, Choice>,
) {
  var picked = Map<Text, Choice>()  // by song

  live sung = programme.entries.count(entry => {
    is_sung(@picked.get(entry.song.id) else entry.choice, entry.song.id, main)
  })

  // On a phone, the nav is just under the button that saves.
  task keep_unsaved_choices {
    run while not @picked.is_empty()

    await router.ask_before_leaving("Leave without saving the programme?")
  }

  fn pick(entry: Entry, choice: Choice) {
    id = entry.song.id
    if choice == entry.choice { _ = @picked.swap_remove(id) } else { @picked[id] = choice }
  }

  fn save() {
    var changes = Map<Text, Change>()
    for entry in programme.entries {
      id = entry.song.id
      chosen = @picked.get(id) else continue

      // A song that's new to the screen began by following the main printing.
      changes[id] = Change { seen: @seen.get(id) else :follow_main, chosen }
    }

    await Server.programmes.choose(choir_id, changes) catch refusal {
      if refusal.field is none { fail refusal }

      // The refused songs go back to what's saved, which would wipe a message at their fields.
      problems = problems_in(refusal)
      named = json.decode<Map<Text, Choice>>(refusal.code else `{}`)
      for id in problems.filter_map(problem => copy problem.field) {
        _ = @picked.swap_remove(id)

        // The screen may show a later choice by now, which she hasn't been told of.
        if named.get(id) is some(choice) { @seen[id] = choice }
      }

      reasons = problems.map(problem => copy problem.message).join(" ")
      fail calls.invalid("{reasons} Nothing was saved. Look over the programme, and save it again.")
    }

    toasts.show("Saved the programme", kind: :success)
    router.push("/choirs/{choir_id}")
  }

  <form class="form-width" on.submit={await save()}>
    <p class="muted">
      "The main printing is {main.details.name}. Pencil marks stay with the books, and count again if you go back to them."
    </p>
    <ul class="programme">
      for entry in programme.entries key entry.song.id {
        <SongChoice
          entry={entry}
          picked={@picked.get(entry.song.id)}
          main={main}
          printings={printings}
          may_choose={programme.may_choose}
          on.pick={pick(entry, value)}
        />
      }
    </ul>
    <footer>
      if programme.may_choose { <button class="primary">"Save the programme"</button> }
      <span role="status">"{@sung} of {programme.entries.size.with_noun("song", "songs")}"</span>
    </footer>
  </form>
}

fn problems_in(refusal: CallError) -> List<Problem> {
  var problems: List<Problem> = [Problem { field: refusal.field, message: refusal.message }]
  if refusal.others is some(others) { problems.extend(others) }
  problems
}

fn is_sung(choice: Choice, song_id: Str, main: Printing) -> Bool {
  match choice {
    :follow_main => not main.lacks.has(song_id)
    :named(_) => true
    :not_sung => false
  }
}

view SongChoice(
  entry: Entry,
  picked: Choice?,
  main: Printing,
  printings: [Printing],
  may_choose: Bool,
  on.pick: Choice,
) {
  live song = entry.song
  live choice = picked else entry.choice
  live options = options_for(@song.id, main, printings)

  <li class.unsung={not is_sung(@choice, @song.id, main)} class.changed={picked is not none}>
    <label>
      <span><strong>{@song.details.title}</strong> <small>{@song.details.composer}</small></span>
      <select
        aria-label="{@song.details.title} ({@song.details.composer})"
        disabled={not may_choose}
        value={option_value(@choice)}
        on.change={
          if @options.first_where(it => option_value(it.choice) == value) is some(option) {
            on.pick(option.choice)
          }
        }
      >
        for option in @options key option_value(option.choice) {
          <option value={option_value(option.choice)}>{option.label}</option>
        }
        if not @options.any(it => it.choice == @choice) {
          <option value={option_value(@choice)}>"A printing that no longer holds it"</option>
        }
      </select>
    </label>
  </li>
}

data Option { choice: Choice, label: Text }

fn options_for(song_id: Str, main: Printing, printings: [Printing]) -> List<Option> {
  following = if main.lacks.has(song_id) { "Not in main printing" } else { "Main printing" }
  holders = printings.filter(printing => not printing.lacks.has(song_id))
  var options: List<Option> = [Option { choice: :follow_main, label: following }]
  for it in holders {
    options.push(Option { choice: :named(it.id), label: it.details.name })
  }

  options.push(Option { choice: :not_sung, label: "Don't sing it" })
  options
}

fn option_value(choice: Choice) -> Text {
  match choice {
    :follow_main => "main"
    :named(printing_id) => "from {printing_id}"
    :not_sung => "none"
  }
}
