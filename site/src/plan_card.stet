// How many more tiles to start, and the sum that gives that number.
import ../../share/plan { Odds, greatest_kiln_loss, least_painting_rate, tiles_to_know_a_painter }
import ../../src/progress { SetSummary }
import ./wording

pub view PlanCard(set: SetSummary) {
  <div class="card stack plan">
    <h2>{wording.next_step(set)}</h2>
    if set.status is :finished {
      <p>"Eline sağlık! Every place on the wall is filled."</p>
    } else if set.status is :closed {
      <p>"This set takes no more batches, unless a master reopens it."</p>
    } else {
      if set.plan.to_start == 0 and is_at_limit(set.odds) {
        <p>
          "What's already painted is enough at the rates below, but the real ones may be worse."
        </p>
      } else if set.plan.to_start == 0 {
        <p>"What's already painted should be enough, after the usual losses."</p>
      }
      <Working set={set}/>
    }
  </div>
}

fn is_at_limit(odds: Odds) -> Bool {
  odds.kiln_loss == greatest_kiln_loss or odds.painting_rate == least_painting_rate
}

view Working(set: SetSummary) {
  live plan = set.plan
  live survival = 100 - set.odds.kiln_loss

  <dl>
    <Line label="Accepted tiles still needed" value="{@plan.missing}"/>
    <Line label="Usually survive the kiln" value="{@survival}%" hint={kiln_basis(set)}/>
    <Line
      label="Of those, usually accepted"
      value="{set.odds.painting_rate}%"
      hint={painting_basis(set)}
    />
    <Line
      label="So, to be fired"
      value="{@plan.to_fire}"
      hint="{@plan.missing} ÷ {@survival}% ÷ {set.odds.painting_rate}%, rounded up"
    />
    <Line label="Already awaiting firing" value="{set.waiting}"/>
  </dl>
}

view Line(label: Str, value: Str, hint: Str = "") {
  <div>
    <dt>
      {label}
      if not hint.is_empty() { <small>{hint}</small> }
    </dt>
    <dd>{value}</dd>
  </div>
}

fn kiln_basis(set: SetSummary) -> Text {
  if set.odds.kiln_loss == greatest_kiln_loss {
    "The least that a plan assumes, so more may be needed"
  } else {
    "An estimate, from the whole workshop's firings"
  }
}

fn painting_basis(set: SetSummary) -> Text {
  if set.odds.painting_rate == least_painting_rate {
    "The least that a plan assumes, so more may be needed"
  } else if set.fired.judged() < tiles_to_know_a_painter {
    "An estimate, until {tiles_to_know_a_painter} tiles of this set are judged"
  } else {
    "This set's success rate"
  }
}
