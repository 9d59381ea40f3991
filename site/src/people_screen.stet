// The staff's list of accounts. For anyone else the query is refused, and they get the error page.
import icons { Icon }
import extra/data_table
import widgets/menus { Menu, MenuItem }
import widgets/toasts
import ../../src/account
import ../../src/people { Person }
import ../../src/roles { Role }
import ./layout { Field, FormButtons, FormDialog, Shell }

view PeopleScreen() at "/people" in Shell {
  live everyone = await Server.people.list()
  live me = await Server.account.me()
  live columns = [
    data_table.column("name", "Name"),
    data_table.column("email", "Email"),
    data_table.column("role", "Role"),
    data_table.actions_column("Actions"),
  ]
  live table = data_table.table(@everyone, person => person.id, @columns, default_sort: "name")
  var is_inviting = false

  <title>"People"</title>
  <header>
    <hgroup><h1>"People"</h1><p>"Everyone who has an account."</p></hgroup>
    <button class="primary" on.click={@is_inviting = true}>
      <Icon name={icons.user_plus}/>"Invite someone"
    </button>
  </header>
  if @is_inviting {
    <InviteDialog is_admin={@me.is_admin} on.close={@is_inviting = false}/>
  }

  <data_table.Search table={@table}/>
  <data_table.Table table={@table} label="People">
    view cell(person, field) {
      match field {
        "name" | "email" => "{@table.cell_text(person, field)}"
        "role" => <RoleBadges person={person}/>
        else => if person.may_change { <PersonMenu person={person} is_admin={@me.is_admin}/> }
      }
    }
  </data_table.Table>
  <data_table.Footer table={@table}/>
}

view RoleBadges(person: Person) {
  <span class="row">
    <span class="badge" class.primary={person.role is not :member}>{person.role.name}</span>
    if person.is_invited { <span class="badge warning">"invited"</span> }
    if person.is_disabled { <span class="badge danger">"disabled"</span> }
  </span>
}

view PersonMenu(person: Person, is_admin: Bool) {
  <Menu class="ghost icon" aria-label="Change {person.email}">
    view label() { <Icon name={icons.ellipsis}/> }
    for role in Role.all.filter(it => is_admin and it != person.role) key role {
      <MenuItem on.click={await Server.people.set_role(person.id, role)}>
        "Make {role.name}"
      </MenuItem>
    }
    <MenuItem on.click={await Server.people.set_disabled(person.id, not person.is_disabled)}>
      if person.is_disabled { "Enable" } else { "Disable" }
    </MenuItem>
    if person.is_invited {
      <MenuItem on.click={await Server.people.withdraw(person.id)}>
        "Delete the invitation"
      </MenuItem>
    }
  </Menu>
}

view InviteDialog(is_admin: Bool, on.close) {
  <FormDialog title="Invite someone" on.close={on.close()}>
    <form
      on.submit={
        await Server.people.invite(form)
        toasts.show("The invitation is on its way.", kind: :success)
        on.close()
      }
    >
      <Field label="Their name" name="name" required autocomplete="off"/>
      <Field label="Their email" name="email" type="email" required autocomplete="off"/>
      <label>
        "Their role"
        <select name="role">
          for role in Role.all.filter(it => is_admin or it is :member) key role {
            <option value={role}>{role.name}</option>
          }
        </select>
      </label>
      if is_admin {
        <p class="muted">"An admin can demote or disable any other admin, including you."</p>
      }
      <FormButtons accept="Invite" on.close={on.close()}/>
    </form>
  </FormDialog>
}
