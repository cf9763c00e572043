// Tiles, bars and badges.
import ../../share/tally { Tally }
import ../../share/terms { Pattern }
import ../../src/progress { SetSummary, Status }
import ./summaries { on_the_way }
import ./wording

pub view Tile(pattern: Pattern, ...span) {<span class="tile pattern-{pattern.name}" ...></span>}

pub view ProgressBar(set: SetSummary) {
  target = set.terms.target

  <div
    class="bar"
    role="img"
    aria-label="{set.fired.still_good} of {wording.tiles(target)} accepted"
  >
    <Segment kind="accepted" part={target - set.plan.missing} whole={target}/>
    <Segment kind="waiting" part={on_the_way(set)} whole={target}/>
  </div>
}

pub view OutcomeBar(fired: Tally) {
  <div class="bar" role="img" aria-label={wording.outcomes(fired)} title={wording.outcomes(fired)}>
    <Segment kind="accepted" part={fired.still_good} whole={fired.total()}/>
    <Segment kind="faults" part={fired.faults} whole={fired.total()}/>
    <Segment kind="kiln-losses" part={fired.all_kiln_losses} whole={fired.total()}/>
  </div>
}

// Says what an OutcomeBar's colors mean.
pub view OutcomeKey() {
  <p class="key muted">
    <span><i class="accepted"></i>"Accepted"</span>
    <span><i class="faults"></i>"Painting faults"</span>
    <span><i class="kiln-losses"></i>"Kiln losses"</span>
  </p>
}

view Segment(kind: Literal, part: Int, whole: Int) {
  if part > 0 {
    <span class={kind} style.width="{100.0 * F64(part) / F64(whole)}%"></span>
  }
}

pub view SetNumber(set: SetSummary) { <span class="badge set-number">"Set {set.number}"</span> }

pub view StatusBadge(status: Status) {
  match status {
    :underway => <span class="badge">"Underway"</span>
    :overdue => <span class="badge warning">"Overdue"</span>
    :finished => <span class="badge success">"Finished"</span>
    :closed => <span class="badge">"Closed"</span>
  }
}
