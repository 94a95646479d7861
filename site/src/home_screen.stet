// The first screen after signing in: a conductor's choirs, and how far each has got.
import icons { Icon }
import ../../src/account
import ../../src/choirs { OwnChoir }
import ./layout { Shell }
import ./tally_view { TallyView }

view HomeScreen() at "/" in Shell {
  live name = await Server.account.my_name()
  live own = await Server.choirs.mine()

  <header>
    <hgroup>
      <h1>"Tere, {@name}"</h1>
      <p>"Here's what your singers have left to mark."</p>
    </hgroup>
    <a class="button" class.primary={@own.is_empty()} href="/choirs/new">
      <Icon name={icons.plus}/>
      "Add a choir"
    </a>
  </header>
  if @own.is_empty() {
    <p class="empty">"Add your choir and choose its printing, to see what to pencil in."</p>
  }
  <ul class="choirs">
    for choir in @own { <ChoirCard choir={choir}/> }
  </ul>
}

view ChoirCard(choir: OwnChoir) {
  <li class="card stack">
    <hgroup>
      <h2><a href="/choirs/{choir.id}">{choir.name}</a></h2>
      <p class="muted">{choir.printing}</p>
    </hgroup>
    <TallyView tally={choir.tally}/>
  </li>
}
