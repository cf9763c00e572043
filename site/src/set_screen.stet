// One set: the wall that it's filling, what to do next, and its batches.
import locale
import ../../src/account
import ../../src/sets { SetDetail }
import ./batch_table { BatchTable }
import ./drawings { StatusBadge }
import ./layout { Shell }
import ./painting_forms { LogForm }
import ./plan_card { PlanCard }
import ./portfolio { Figures }
import ./wall { Wall }
import ./wording

view SetScreen(id: Text) at "/sets/{id}" in Shell {
  live detail = await Server.sets.one(id)
  live set = @detail.summary

  <title>{@set.terms.motif}</title>
  <SetHeader detail={@detail}/>
  if not @set.terms.instructions.is_blank() {
    <p class="instructions">{@set.terms.instructions}</p>
  }
  <div class="overview">
    <Wall set={@set}/>
    <div class="stack next-steps">
      <PlanCard set={@set}/>
      if @detail.allowed.has(:log_batch) and not @detail.is_closed {
        <LogForm set_id={id} today={@detail.today}/>
      }
    </div>
  </div>
  <Figures fired={@set.fired} waiting={@set.waiting}/>
  <section>
    <h2>"Batches"</h2>
    <BatchTable detail={@detail}/>
  </section>
}

view SetHeader(detail: SetDetail) {
  live set = detail.summary

  <header>
    <hgroup>
      <h1>{@set.terms.motif} " " <StatusBadge status={@set.status}/></h1>
      <p>
        {@set.apprentice}
        " · Assigned by {detail.assigned_by} on {locale.date(detail.assigned_on)}"
        if @set.terms.due is not none { " · {wording.due(@set)}" }
      </p>
    </hgroup>
  </header>
}
