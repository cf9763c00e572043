// One apprentice's figures and sets, as they or a master see them.
import ../../share/tally { Tally }
import ../../src/progress { SetSummary }
import ./drawings { ProgressBar, SetNumber, StatusBadge, Tile }
import ./wording { is_active }

pub view Portfolio(sets: List<SetSummary>) {
  live active = sets.filter(is_active)
  live earlier = sets.filter(set => not is_active(set)).reversed()

  if not @active.is_empty() { <SetCards sets={@active}/> }
  <section>
    <h2>"Across all sets"</h2>
    <Figures fired={total_fired(sets)} waiting={sets.sum(set => set.waiting)}/>
  </section>
  if not @earlier.is_empty() {
    <section>
      <h2>"Earlier sets"</h2>
      <SetCards sets={@earlier}/>
    </section>
  }
}

pub fn total_fired(sets: [SetSummary]) -> Tally {
  claim result.still_good == sets.sum(set => set.fired.still_good)
  claim result.faults == sets.sum(set => set.fired.faults)
  claim result.all_kiln_losses == sets.sum(set => set.fired.all_kiln_losses)
  claim result.late_cracks == sets.sum(set => set.fired.late_cracks)

  var total = Tally {}
  for set in sets { total = total.plus(set.fired) }
  total
}

pub view Figures(fired: Tally, waiting: Int) {
  <dl class="stats">
    <Figure label="Success rate" value={wording.success_rate(fired)}>
      if fired.judged() == 0 {
        "No tiles have been judged"
      } else {
        "{fired.accepted_at_sorting().with_commas()} of {fired.judged().with_commas()} that survived the kiln"
        if fired.late_cracks > 0 {
          ", counting {fired.late_cracks.with_commas()} that cracked later"
        }
      }
    </Figure>
    <Figure label="Painting faults" value={fired.faults.with_commas()}>
      "Count against the rate"
    </Figure>
    <Figure label="Kiln losses" value={fired.all_kiln_losses.with_commas()}>
      "Never lower the rate"
    </Figure>
    <Figure label="Awaiting firing" value={waiting.with_commas()}>
      "Painted, and not yet sorted"
    </Figure>
  </dl>
}

pub view Figure(label: Str, value: Str, children: view()) {
  <div>
    <dt>{label}</dt>
    <dd class="figure">{value}</dd>
    <dd class="muted">children()</dd>
  </div>
}

view SetCards(sets: List<SetSummary>) {
  <ul class="set-cards">
    for set in sets { <li><SetCard set={set}/></li> }
  </ul>
}

view SetCard(set: SetSummary) {
  <a
    class="card set-card"
    href="/sets/{set.id}"
    aria-label={wording.set_name(set.terms.motif, set.number)}
  >
    <div class="heading">
      <Tile pattern={set.terms.pattern}/>
      <div>
        <h3>{set.terms.motif} " " <SetNumber set={set}/></h3>
        if is_active(set) { <small class="muted">{wording.due(set)}" "</small> }
        if set.status is not :underway { <StatusBadge status={set.status}/> }
      </div>
    </div>
    <ProgressBar set={set}/>
    <p class="counts muted">
      <span>"{set.fired.still_good} of {set.terms.target} accepted"</span>
      if set.fired.success_rate() is some(rate) { <span>"{rate}% success"</span> }
    </p>
    if is_active(set) {
      <p class="next">
        <strong>{wording.next_step(set)}</strong>
        if set.waiting > 0 { <small class="muted">"{set.waiting} awaiting firing"</small> }
      </p>
    }
  </a>
}
