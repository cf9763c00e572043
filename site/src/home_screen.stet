// The first screen shows a master the whole workshop, and an apprentice their own sets.
import ../../src/account
import ../../src/sets
import ./layout { Shell }
import ./portfolio { Portfolio }
import ./workshop { Listing, Workshop }

view HomeScreen(edit show: Listing = :underway) at "/" in Shell {
  live me = await Server.account.me()
  live visible = await Server.sets.list()

  if @me.is_master {
    <Workshop sets={@visible} listing={edit @show}/>
  } else {
    <title>"My sets"</title>
    <header>
      <hgroup>
        <h1>"Kolay gelsin, {@me.name}"</h1>
        <p>"May the work come easily. Open a set to log what you've painted."</p>
      </hgroup>
    </header>
    if @visible.is_empty() {
      <p class="empty">"You have no sets yet. They'll be here once a master assigns you one."</p>
    } else {
      <Portfolio sets={@visible}/>
    }
  }
}

view ApprenticeScreen(id: Text) at "/apprentices/{id}" in Shell {
  live apprentice = await Server.sets.of_apprentice(id)

  <title>{@apprentice.name}</title>
  <header><h1>"{@apprentice.name}'s sets"</h1></header>
  if @apprentice.sets.is_empty() {
    <p class="empty">"No sets have been assigned yet."</p>
  } else {
    <Portfolio sets={@apprentice.sets}/>
  }
}
