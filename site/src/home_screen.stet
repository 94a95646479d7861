// The first screen after signing in: a conductor's choirs, and how far each has got.
import icons { Icon }
import ../../src/account
import ../../src/choirs { OwnChoir }
import ../../src/conductors { ChoirName }
import ./committee_desk { CommitteeDesk }
import ./layout { Shell }
import ./tally_view { TallyView }

view HomeScreen() at "/" in Shell {
  live name = await Server.account.my_name()
  live is_on_committee = await Server.account.is_on_committee()
  live own = await Server.choirs.mine()
  live asked = await Server.conductors.asked()
  live applicants = await Server.conductors.applicant_counts()

  <header>
    <hgroup>
      <h1>"Tere, {@name}"</h1>
      if not @own.is_empty() { <p>"Here's what your singers have left to mark."</p> }
    </hgroup>
    <a class="button" class.primary={@own.is_empty() and not @is_on_committee} href="/choirs/new">
      <Icon name={icons.plus}/>
      "Add a choir"
    </a>
  </header>
  if @is_on_committee {
    <CommitteeDesk/>
  } else if @own.is_empty() and @asked.is_empty() {
    <p class="empty">"Add your choir and choose its main printing, to see what to pencil in."</p>
  }
  <ul class="choirs">
    for choir in @own {
      <ChoirCard choir={choir} applicants={@applicants.get(choir.id) else 0}/>
    }
    for choir in @asked { <AskedCard choir={choir}/> }
  </ul>
}

view ChoirCard(choir: OwnChoir, applicants: Int) {
  <li class="card stack">
    <hgroup>
      <h2><a class="cover" href="/choirs/{choir.id}">{choir.name}</a></h2>
      <p class="muted">{choir.printing}</p>
    </hgroup>
    <TallyView tally={choir.tally}/>
    if applicants > 0 {
      <a class="applicants" href="/choirs/{choir.id}/settings">
        "{applicants.with_noun("conductor asks", "conductors ask")} to join"
      </a>
    }
  </li>
}

view AskedCard(choir: ChoirName) {
  <li class="card stack asked">
    <h2>{choir.name}</h2>
    <p class="muted">"You've asked to join. One of its conductors has to let you in."</p>
    <button
      aria-label="Stop asking to join {choir.name}"
      on.click={await Server.conductors.stop_asking(choir.id)}
    >
      "Stop asking"
    </button>
  </li>
}
