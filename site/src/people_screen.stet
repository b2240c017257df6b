// The admin's list of accounts. For anyone else the query is refused, and they get the error page.
import avatar { Avatar }
import widgets/menus
import widgets/toasts
import ../../share/roles { Role }
import ../../src/people { Person }
import ./layout { Field, Shell }

view PeopleScreen() at "/people" in Shell {
  live everyone = await Server.people.list()

  <title>"People"</title>
  <h1>"People"</h1>
  <div class="two-columns">
    <ul class="list card">
      for person in @everyone { <PersonRow person={person}/> }
    </ul>
    <InvitationForm/>
  </div>
}

view InvitationForm() {
  <form
    class="card"
    on.submit={
      await Server.people.invite(form)
      form.reset()
      toasts.show("The invitation is on its way.", kind: :success)
    }
  >
    <h2>"Invite someone"</h2>
    <Field label="Their name" name="name" required autocomplete="off"/>
    <Field label="Their email" name="email" type="email" required autocomplete="off"/>
    <label>
      "Their role"
      <select name="role">
        for role in Role.all { <option value={role}>{role.title}</option> }
      </select>
    </label>
    <p class="muted">"An admin can't sign, and can demote or disable any other admin."</p>
    <button class="primary">"Invite"</button>
  </form>
}

view PersonRow(person: Person) {
  <li tabindex="-1">
    <Avatar name={person.name}/>
    <div>
      {person.name}
      <small>"{person.role.title} · {person.email}"</small>
    </div>
    if person.is_invited { <span class="badge">"Invited"</span> }
    if person.is_disabled { <span class="badge danger">"Disabled"</span> }
    if person.may_change { <PersonMenu person={person}/> }
  </li>
}

view PersonMenu(person: Person) {
  <menus.Menu aria-label="Change {person.email}">
    view label() { "Change" }
    for role in Role.all if role != person.role {
      <menus.MenuItem on.click={Server.people.set_role(person.id, role)}>
        "Make {role.noun}"
      </menus.MenuItem>
    }
    <menus.MenuItem on.click={Server.people.set_disabled(person.id, not person.is_disabled)}>
      if person.is_disabled { "Enable" } else { "Disable" }
    </menus.MenuItem>
    if person.is_invited {
      <menus.MenuItem on.click={Server.people.withdraw(person.id)}>
        "Cancel invitation"
      </menus.MenuItem>
    }
  </menus.Menu>
}
