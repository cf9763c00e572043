// The first screen shows an apprentice their own sets.
import ../../src/account
import ../../src/sets
import ./layout { Shell }
import ./portfolio { Portfolio }

view HomeScreen() at "/" in Shell {
  live me = await Server.account.me()
  live visible = await Server.sets.list()

  <title>"My sets"</title>
  <header>
    <hgroup>
      <h1>"Kolay gelsin, {@me.name}"</h1>
      <p>"May the work come easily. Open a set to log what you've painted."</p>
    </hgroup>
  </header>
  if @visible.is_empty() {
    <p class="empty">"You have no sets yet. They'll be here once a master assigns you one."</p>
  } else {
    <Portfolio sets={@visible}/>
  }
}
