// One set: the wall that it's filling, what to do next, and its batches.
import locale
import widgets/tabs
import ../../src/account
import ../../src/sets { SetDetail }
import ./batch_table { BatchTable }
import ./drawings { SetNumber, StatusBadge }
import ./figures { Figures }
import ./history_list { HistoryList }
import ./layout { Shell }
import ./painting_forms { LogForm }
import ./plan_card { PlanCard }
import ./set_actions { SetActions }
import ./wall { Wall }
import ./wording

view SetScreen(id: Text) at "/sets/{id}" in Shell {
  live detail = await Server.sets.one(id)
  live set = @detail.summary

  <title>{wording.set_name(@set.terms.motif, @set.number)}</title>
  <SetHeader detail={@detail}/>
  if not @set.terms.instructions.is_blank() {
    <p class="instructions">{@set.terms.instructions}</p>
  }
  <div class="overview">
    <Wall set={@set}/>
    <div class="stack next-steps">
      <PlanCard set={@set}/>
      if @detail.allowed.has(:log_batch) and not @detail.is_closed {
        <LogForm set={@set} today={@detail.today}/>
      }
    </div>
  </div>
  <Figures fired={@set.fired} waiting={@set.waiting}/>
  <Records detail={@detail}/>
}

table Record | label: Str {
  batches    | "Batches"
  history    | "History"
}

view Records(detail: SetDetail) {
  var shown = Record.batches

  <section>
    <tabs.Tabs
      id="records"
      aria-label="Records"
      items={Record.all}
      selected={@shown}
      on.select={@shown = value}
    >
      view label(record) { {record.label} }
    </tabs.Tabs>
    <tabs.Panel id="records">
      match @shown {
        :batches => <BatchTable detail={detail}/>
        :history => <HistoryList set_id={detail.summary.id}/>
      }
    </tabs.Panel>
  </section>
}

view SetHeader(detail: SetDetail) {
  live set = detail.summary

  <header>
    <hgroup>
      <h1>
        {@set.terms.motif} " " <SetNumber set={@set}/> " " <StatusBadge status={@set.status}/>
      </h1>
      <p>
        <a href="/apprentices/{@set.apprentice_id}">{@set.apprentice}</a>
        " · Assigned by {detail.assigned_by} on {locale.date(detail.assigned_on)}"
        if @set.terms.due is not none { " · {wording.due(@set)}" }
      </p>
    </hgroup>
    if detail.allowed.has(:manage_set) { <SetActions detail={detail}/> }
  </header>
}
