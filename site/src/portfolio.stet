// One apprentice's figures and sets, as they or a master see them.
import ../../src/progress { SetSummary }
import ./drawings { ProgressBar, SetNumber, StatusBadge, Tile }
import ./figures { Figures }
import ./summaries { is_active, total_fired }
import ./wording

pub view Portfolio(sets: List<SetSummary>) {
  live active = sets.filter(is_active)
  live earlier = sets.filter(set => not is_active(set)).reversed()

  if not @active.is_empty() { <SetCards sets={@active}/> }
  <section>
    <h2>"Across all sets"</h2>
    <Figures fired={total_fired(sets)} waiting={sets.sum(set => set.waiting)}/>
  </section>
  if not @earlier.is_empty() {
    <section>
      <h2>"Earlier sets"</h2>
      <SetCards sets={@earlier}/>
    </section>
  }
}

view SetCards(sets: List<SetSummary>) {
  <ul class="set-cards">
    for set in sets { <li><SetCard set={set}/></li> }
  </ul>
}

view SetCard(set: SetSummary) {
  <a
    class="card set-card"
    href="/sets/{set.id}"
    aria-label={wording.set_name(set.terms.motif, set.number)}
  >
    <div class="heading">
      <Tile pattern={set.terms.pattern}/>
      <div>
        <h3>{set.terms.motif} " " <SetNumber set={set}/></h3>
        if is_active(set) { <small class="muted">{wording.due(set)}" "</small> }
        if set.status is not :underway { <StatusBadge status={set.status}/> }
      </div>
    </div>
    <ProgressBar set={set}/>
    <p class="counts muted">
      <span>"{set.fired.still_good} of {set.terms.target} accepted"</span>
      if set.fired.success_rate() is some(rate) { <span>"{rate}% success"</span> }
    </p>
    if is_active(set) {
      <p class="next">
        <strong>{wording.next_step(set)}</strong>
        if set.waiting > 0 { <small class="muted">"{set.waiting} awaiting firing"</small> }
      </p>
    }
  </a>
}
