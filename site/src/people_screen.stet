// The staff's list of accounts. For anyone else the query is refused, and they get the error page.
import icons { Icon }
import extra/data_table { DataTable, column }
import widgets/menus { Menu, MenuItem }
import widgets/toasts
import ../../src/account
import ../../src/people { Person }
import ../../src/roles { Role }
import ./layout { Field, Shell }

view PeopleScreen() at "/people" in Shell {
  live everyone = await Server.people.list()
  live me = await Server.account.me()
  live columns = [
    column("name", "Name"),
    column("email", "Email"),
    column("role", "Role"),
    data_table.actions_column("Changes"),
  ]
  live table = data_table.table(@everyone, person => person.id, @columns, default_sort: "name")

  <title>"People"</title>
  <header><hgroup><h1>"People"</h1><p>"Everyone who can sign in."</p></hgroup></header>
  <DataTable table={@table} label="Accounts">
    view cell(person, field) {
      match field {
        "role" => <Standing person={person}/>
        "actions" => if person.may_change {
          <PersonMenu person={person} is_officer={@me.is_officer}/>
        }
        else => "{@table.cell_text(person, field)}"
      }
    }
  </DataTable>
  <InviteForm is_officer={@me.is_officer}/>
}

view Standing(person: Person) {
  <span class="row tight standing">
    {person.role.name}
    if person.guide is some(number) { <span class="badge">"Guide No. {number}"</span> }
    if person.is_invited { <span class="badge warning">"Invited"</span> }
    if person.is_disabled { <span class="badge danger">"Disabled"</span> }
  </span>
}

view PersonMenu(person: Person, is_officer: Bool) {
  // The server counts the invitations that ended only for a demotion or a disabling.
  fn set_role(role: Role) {
    ended = await Server.people.set_role(person.id, role)
    if ended is some(count) { announce("{person.name} is now a {role.name}", count) }
  }

  fn disable() {
    ended = await Server.people.set_disabled(person.id, true)
    if ended is some(count) { announce("{person.name} is disabled", count) }
  }

  fn enable() { _ = await Server.people.set_disabled(person.id, false) }

  <Menu class="ghost icon small" aria-label="Change {person.email}">
    view label() { <Icon name={icons.ellipsis}/> }
    for role in Role.all if is_officer and role != person.role {
      <MenuItem on.click={await set_role(role)}>"Make {role.name}"</MenuItem>
    }
    <MenuItem on.click={if person.is_disabled { await enable() } else { await disable() }}>
      if person.is_disabled { "Enable" } else { "Disable" }
    </MenuItem>
    if person.is_invited {
      <MenuItem on.click={await Server.people.withdraw(person.id)}>
        "Withdraw the invitation"
      </MenuItem>
    }
  </Menu>
}

fn announce(change: Str, ended: Int) {
  toasts.show("{change}, and {ended.with_noun("invitation", "invitations")} ended.")
}

view InviteForm(is_officer: Bool) {
  <form
    class="card short-form"
    on.submit={
      await Server.people.invite(form)
      form.reset()
    }
  >
    <hgroup>
      <h2>"Invite someone"</h2>
      <p>"A member can only read. To invite a guide, open their page and choose Manage."</p>
    </hgroup>
    <Field label="Their name" name="name" required autocomplete="off"/>
    <Field label="Their email" name="email" type="email" required autocomplete="off"/>
    <label>
      "Their role"
      <select name="role">
        for role in Role.all.filter(it => is_officer or it is :member) key role {
          <option value={role}>{role.name}</option>
        }
      </select>
    </label>
    if is_officer {
      <p class="muted">"An officer can demote or disable any other officer, including you."</p>
    }
    <button class="primary">"Invite"</button>
  </form>
}
