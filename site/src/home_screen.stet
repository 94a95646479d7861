// The first screen after signing in.
import ../../src/account
import ./layout { Shell }

view HomeScreen() at "/" in Shell {
  live name = await Server.account.my_name()

  <h1>"Tere, {@name}"</h1>
}
