// The dialogs in which a master assigns a set, or changes what it asks for.
import editing { Draft }
import router
import widgets/dialog
import ../../share/terms { Pattern, Terms }
import ../../src/people { Person }
import ../../src/sets
import ./drawings { Tile }
import ./layout { Field }

pub view AssignDialog(apprentices: List<Person>, on.close) {
  var draft = Draft<Terms>.blank().preset((edit terms) => {
    terms.pattern.set(:tulip)
    terms.motif.set("Lale")
  })

  <dialog.AlertDialog aria-label="New set" on.close={on.close()}>
    <h2>"New set"</h2>
    if apprentices.is_empty() {
      <p>"There are no apprentices yet. " <a href="/people">"Invite one"</a> " first."</p>
      <button on.click={on.close()}>"Close"</button>
    } else {
      <form
        edits={edit @draft}
        key={1}
        on.submit={
          id = await Server.sets.assign(form)
          router.push("/sets/{id}")
        }
      >
        <div>
          <label>
            "For"
            <select name="apprentice_id" required>
              <option value="">"Choose an apprentice"</option>
              // An older release let people share a name, so each has its address beside it.
              for person in apprentices {
                <option value={person.id}>"{person.name} ({person.email})"</option>
              }
            </select>
          </label>
        </div>
        <TermsFields draft={edit @draft}/>
        <footer>
          <button type="button" on.click={on.close()}>"Cancel"</button>
          <button class="primary">"Assign"</button>
        </footer>
      </form>
    }
  </dialog.AlertDialog>
}

pub view TermsDialog(set_id: Text, terms: Terms, on.close) {
  var draft = Draft.of(terms)

  <dialog.AlertDialog aria-label="Change this set" on.close={on.close()}>
    <h2>"Change this set"</h2>
    <form
      edits={edit @draft}
      key={set_id}
      on.submit={
        await Server.sets.change_terms(set_id, form)
        on.close()
      }
    >
      <TermsFields draft={edit @draft}/>
      <footer>
        <button type="button" on.click={on.close()}>"Cancel"</button>
        <button class="primary">"Save"</button>
      </footer>
    </form>
  </dialog.AlertDialog>
}

view TermsFields(edit draft: Draft<Terms>) {
  // The motif is called after its pattern, until the master gives it a name of their own.
  fn name_after(pattern: Pattern) {
    name = @draft.motif.text()
    if name.is_blank() or Pattern.all.any(other => other.label == name) {
      @draft.motif.set(pattern.label)
    }
  }

  <fieldset>
    <legend>"Pattern"</legend>
    <div class="patterns">
      for pattern in Pattern.all key pattern {
        <label class="pattern">
          <input
            type="radio"
            class="sr-only"
            aria-label="{pattern.label} ({pattern.meaning})"
            value={pattern}
            checked={edit @draft.pattern}
            on.change={name_after(pattern)}
          />
          <Tile pattern={pattern}/>
          {pattern.meaning}
        </label>
      }
    </div>
  </fieldset>
  <Field label="Name of the motif" value={edit @draft.motif} required autocomplete="off"/>
  <div class="side-by-side">
    <Field label="Good tiles needed" inputmode="numeric" value={edit @draft.target} required/>
    <Field label="Due (optional)" type="date" value={edit @draft.due}/>
  </div>
  <div>
    <label>"Instructions (optional)" <textarea value={edit @draft.instructions}></textarea></label>
  </div>
}
