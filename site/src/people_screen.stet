// The masters' list of accounts. For anyone else the query is refused, and they get the error page.
import avatar { Avatar }
import editing { Draft }
import widgets/dialog
import widgets/menus
import widgets/toasts
import ../../src/account
import ../../src/people { Person }
import ../../src/roles { Role }
import ./layout { Field, MoreMenu, Shell }

table title_of(role: Role) -> Str {
  :apprentice  => "Apprentice"
  :master      => "Master"
  :head_master => "Head master"
}

view PeopleScreen() at "/people" in Shell {
  live everyone = await Server.people.list()
  live me = await Server.account.me()

  <title>"People"</title>
  <h1>"People"</h1>
  <div class="columns">
    <ul class="list wide">
      for person in @everyone {
        <PersonRow person={person} gives_roles={@me.is_head_master}/>
      }
    </ul>
    <div><InviteForm gives_roles={@me.is_head_master}/></div>
  </div>
}

view InviteForm(gives_roles: Bool) {
  <form
    class="card"
    on.submit={
      await Server.people.invite(form)
      form.reset()
      toasts.show("The invitation is on its way.", kind: :success)
    }
  >
    <h2>"Invite someone"</h2>
    <Field label="Their name" name="name" required autocomplete="off"/>
    <Field label="Their email" name="email" type="email" required autocomplete="off"/>
    <label>
      "Their role"
      <select name="role">
        for role in Role.all.filter(it => gives_roles or it is :apprentice) key role {
          <option value={role}>{title_of(role)}</option>
        }
      </select>
    </label>
    if gives_roles {
      <p class="muted">"A head master can demote or disable any other, including you."</p>
    }
    <button class="primary">"Invite"</button>
  </form>
}

view PersonRow(person: Person, gives_roles: Bool) {
  var is_renaming = false

  <li tabindex="-1">
    <Avatar name={person.name}/>
    <div>{person.name} <small>"{title_of(person.role)} · {person.email}"</small></div>
    if person.is_invited { <span class="badge primary">"Invited"</span> }
    if person.is_disabled { <span class="badge warning">"Disabled"</span> }
    if person.may_change {
      <MoreMenu name={person.email}>
        <menus.MenuItem on.click={@is_renaming = true}>"Change name"</menus.MenuItem>
        for role in Role.all.filter(it => gives_roles and it != person.role) key role {
          <menus.MenuItem on.click={await Server.people.set_role(person.id, role)}>
            "Make {title_of(role).lower_ascii()}"
          </menus.MenuItem>
        }
        <menus.MenuItem
          on.click={await Server.people.set_disabled(person.id, not person.is_disabled)}
        >
          if person.is_disabled { "Enable account" } else { "Disable account" }
        </menus.MenuItem>
        if person.is_invited {
          <menus.MenuItem on.click={await Server.people.withdraw(person.id)}>
            "Withdraw invitation"
          </menus.MenuItem>
        }
      </MoreMenu>
    }
    if @is_renaming {
      <RenameDialog person={person} on.close={@is_renaming = false}/>
    }
  </li>
}

view RenameDialog(person: Person, on.close) {
  var draft = Draft<account.UserName>.of(person.name)

  <dialog.Dialog aria-label="Change a name" on.close={on.close()}>
    <h2>"Change a name"</h2>
    <form
      edits={edit @draft}
      key={person.id}
      on.submit={
        await Server.people.rename(person.id, form)
        on.close()
      }
    >
      <p class="muted">{person.email}</p>
      <Field label="Name" value={edit @draft} required autocomplete="off"/>
      <footer>
        <button type="button" on.click={on.close()}>"Cancel"</button>
        <button class="primary">"Save"</button>
      </footer>
    </form>
  </dialog.Dialog>
}
