// The large numbers at the top of a screen.
import ../../share/tally { Tally }
import ./wording

pub view Figure(label: Str, value: Str, children: view()) {
  <div>
    <dt>{label}</dt>
    <dd class="figure">{value}</dd>
    <dd class="muted">children()</dd>
  </div>
}

pub view Figures(fired: Tally, waiting: Int) {
  <dl class="stats">
    <Figure label="Success rate" value={wording.success_rate(fired)}>
      if fired.judged() == 0 {
        "No tiles have been judged"
      } else {
        "{fired.accepted_at_sorting().with_commas()} of {fired.judged().with_commas()} that survived the kiln"
        if fired.late_cracks > 0 {
          ", counting {fired.late_cracks.with_commas()} that cracked later"
        }
      }
    </Figure>
    <Figure label="Painting faults" value={fired.faults.with_commas()}>
      "Count against the rate"
    </Figure>
    <Figure label="Kiln losses" value={fired.all_kiln_losses.with_commas()}>
      "Never lower the rate"
    </Figure>
    <Figure label="Awaiting firing" value={waiting.with_commas()}>
      "Painted, and not yet sorted"
    </Figure>
  </dl>
}
