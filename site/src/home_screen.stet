// The first screen lists the sets that this person may see.
import ../../src/sets
import ./layout { Shell }

view HomeScreen() at "/" in Shell {
  live visible = await Server.sets.list()

  <h1>"Sets"</h1>
  <ul class="list">
    for set in @visible {
      <li>"{set.apprentice}: {set.terms.target} × {set.terms.motif}"</li>
    }
  </ul>
}
