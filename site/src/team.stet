// A choir's conductors, and those who are asking to join them.
import avatar { Avatar }
import locale
import router
import widgets/dialog
import ../../src/conductors { Applicant, Colleague, Team }

pub view TeamView(choir_id: Text, team: Team) {
  <section class="stack">
    <h2>"Conductors"</h2>
    <ul class="list team">
      for applicant in team.applicants {
        <ApplicantRow choir_id={choir_id} applicant={applicant}/>
      }
      for colleague in team.conductors {
        <ColleagueRow choir_id={choir_id} colleague={colleague} may_go={team.conductors.size > 1}/>
      }
    </ul>
    <p class="muted">
      "To share the list with another conductor, have her choose “Add a choir” and ask to join this one."
    </p>
  </section>
}

view ApplicantRow(choir_id: Text, applicant: Applicant) {
  <li class="applicant">
    <Avatar name={applicant.name}/>
    <div>
      <strong>{applicant.name}</strong>
      <span class="address">{applicant.email}</span>
      <small>"Asks to join"</small>
    </div>
    <button
      class="ghost end"
      aria-label="Turn away {applicant.email}"
      on.click={await Server.conductors.turn_away(choir_id, applicant.id)}
    >
      "Turn away"
    </button>
    <button
      aria-label="Let in {applicant.email}"
      on.click={await Server.conductors.let_in(choir_id, applicant.id)}
    >
      "Let in"
    </button>
  </li>
}

view ColleagueRow(choir_id: Text, colleague: Colleague, may_go: Bool) {
  live label = if colleague.is_me { "Leave this choir" } else { "Remove {colleague.name}" }

  fn remove() {
    is_sure = await dialog.confirm(
      "{@label}?",
      detail: "The choir's ticks will stay as they are.",
      accept: "Yes",
      is_destructive: true,
    )

    if not is_sure { return }
    await Server.conductors.remove(choir_id, colleague.id)
    if colleague.is_me { router.replace("/") }
  }

  <li>
    <Avatar name={colleague.name}/>
    <div>
      <strong>{colleague.name}</strong><small>"Since {locale.moment_date(colleague.since)}"</small>
    </div>
    if may_go {
      <button class="ghost" aria-label={@label} on.click={await remove()}>
        if colleague.is_me { "Leave" } else { "Remove" }
      </button>
    }
  </li>
}
