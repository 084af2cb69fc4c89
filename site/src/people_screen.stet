// The staff's list of accounts. For anyone else the query is refused, and they get the error page.
import icons { Icon }
import extra/data_table
import widgets/dialog
import widgets/menus
import widgets/toasts
import ../../src/account
import ../../src/people { Person }
import ../../src/roles { Role }
import ./layout { Field, Shell }

table role_title(role: Role) -> Literal {
  :relative => "Relative"
  :carer    => "Carer"
  :manager  => "Manager"
}

view PeopleScreen() at "/people" in Shell {
  live everyone = await Server.people.list()
  live me = await Server.account.me()
  live is_manager = @me.role is :manager
  live columns = [
    data_table.column("name", "Name"),
    data_table.column("email", "Email"),
    data_table.column("role", "Role"),
    data_table.actions_column("Changes"),
  ]
  live table = data_table.table(@everyone, person => person.id, @columns, default_sort: "name")
  var is_inviting = false

  <title>"People"</title>
  <header>
    <hgroup>
      <h1>"People"</h1>
      <p>"Everyone who can sign in. Invite a relative from their resident's Family tab."</p>
    </hgroup>
    if @is_manager {
      <button class="primary" on.click={@is_inviting = true}>
        <Icon name={icons.plus}/>"Invite staff"
      </button>
    }
  </header>
  <data_table.Search table={@table}/>
  <data_table.Table table={@table} label="People">
    view cell(person, field) {
      match field {
        "role" => <span class="row">
          {role_title(person.role)} <AccountBadges
            is_invited={person.is_invited}
            is_disabled={person.is_disabled}
          />
        </span>
        "actions" => if person.may_change { <PersonMenu person={person}/> }
        else => "{@table.cell_text(person, field)}"
      }
    }
  </data_table.Table>
  <data_table.Footer table={@table}/>
  if @is_inviting { <StaffInvitation on.close={@is_inviting = false}/> }
}

pub view AccountBadges(is_invited: Bool, is_disabled: Bool) {
  if is_invited { <span class="badge">"Invited"</span> }
  if is_disabled { <span class="badge danger">"Can't sign in"</span> }
}

view PersonMenu(person: Person) {
  <menus.Menu class="ghost icon small" aria-label="Change {person.email}">
    view label() { <Icon name={icons.ellipsis}/> }
    if person.role is not :relative {
      role = if person.role is :carer { Role.manager } else { Role.carer }
      <menus.MenuItem on.click={await Server.people.set_role(person.id, role)}>
        "Make a {role.name}"
      </menus.MenuItem>
    }
    <menus.MenuItem on.click={await Server.people.set_disabled(person.id, not person.is_disabled)}>
      if person.is_disabled { "Let them sign in again" } else { "Stop them signing in" }
    </menus.MenuItem>
    if person.is_invited {
      <menus.MenuItem on.click={await Server.people.withdraw(person.id)}>
        "Withdraw the invitation"
      </menus.MenuItem>
    }
  </menus.Menu>
}

view StaffInvitation(on.close) {
  <dialog.Dialog aria-label="Invite a member of staff" on.close={on.close()}>
    <h2>"Invite a member of staff"</h2>
    <form
      on.submit={
        await Server.people.invite(form)
        toasts.show("Their invitation is on its way.", kind: :success)
        on.close()
      }
    >
      <Field label="Their name" name="name" required autocomplete="off"/>
      <Field label="Their email" name="email" type="email" required autocomplete="off"/>
      <label>
        "Their role"
        <select name="role">
          for role in [Role.carer, Role.manager] key role {
            <option value={role}>{role_title(role)}</option>
          }
        </select>
        <small>"A manager can demote or disable any other manager, including you."</small>
      </label>
      <footer>
        <button type="button" on.click={on.close()}>"Cancel"</button>
        <button class="primary">"Invite"</button>
      </footer>
    </form>
  </dialog.Dialog>
}
