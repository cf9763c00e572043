// The whole workshop at a glance, for a master.
import icons { Icon }
import widgets/tabs
import ../../src/people
import ../../src/progress { SetSummary }
import ./apprentice_table { ApprenticeTable }
import ./figures { Figure }
import ./set_table { SetTable }
import ./summaries { is_active, total_fired }
import ./terms_forms { AssignDialog }
import ./wording

pub table Listing | label: Str {
  underway        | "Sets underway"
  apprentices     | "Apprentices"
  earlier         | "Earlier sets"
}

pub view Workshop(sets: List<SetSummary>, edit listing: Listing) {
  live everyone = Server.people.list()
  live apprentices =
    @everyone.map(all => all.filter(it => it.role is :apprentice and not it.is_disabled))
  live active = sets.filter(is_active)
  var is_assigning = false

  <title>"Workshop"</title>
  <header>
    <h1>"Workshop"</h1>
    <button class="primary" on.click={@is_assigning = true}>
      <Icon name={icons.plus}/>"Assign a set"
    </button>
  </header>
  if @is_assigning and @apprentices is some(choices) {
    <AssignDialog apprentices={choices} on.close={@is_assigning = false}/>
  }
  <dl class="stats">
    <Figure label="Sets underway" value="{@active.size}">
      "{@active.count(set => set.status is :overdue)} overdue"
    </Figure>
    <Figure label="Tiles to start" value={@active.sum(set => set.plan.to_start).with_commas()}>
      "Blanks that those sets need"
    </Figure>
    <Figure label="Awaiting firing" value={sets.sum(set => set.waiting).with_commas()}>
      <a href="/kiln">"Sort them at the kiln"</a>
    </Figure>
    <Figure label="Success rate" value={wording.success_rate(total_fired(sets))}>
      "Of everyone, in all sets"
    </Figure>
  </dl>
  <section>
    <tabs.Tabs
      id="listings"
      aria-label="Lists"
      items={Listing.all}
      selected={@listing}
      on.select={@listing = value}
    >
      view label(choice) { {choice.label} }
    </tabs.Tabs>
    <tabs.Panel id="listings">
      match @listing {
        :underway => <SetTable sets={@active} is_underway={true}/>
        :apprentices => <ApprenticeTable apprentices={@apprentices} sets={sets}/>
        :earlier => <SetTable sets={sets.filter(set => not is_active(set))} is_underway={false}/>
      }
    </tabs.Panel>
  </section>
}
