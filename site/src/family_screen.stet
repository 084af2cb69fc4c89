// A resident's relatives.
import avatar { Avatar }
import icons { Icon }
import widgets/dialog
import widgets/menus
import widgets/toasts
import ../../src/family { FamilyMember, Welcome }
import ../../src/residents { ShownResident }
import ./layout { Field }
import ./people_screen { AccountBadges }
import ./resident_layout { ResidentLayout }

view FamilyScreen(id: Text) at "/residents/{id}/family" in ResidentLayout {
  live resident = await Server.residents.one(id)
  live members = await Server.family.list(id)
  var is_inviting = false

  <div class="row">
    <h2>"{@resident.short_name}'s family"</h2>
    if not @resident.has_left {
      <button class="primary end" on.click={@is_inviting = true}>
        <Icon name={icons.plus}/>
        "Invite a relative"
      </button>
    }
  </div>
  if @members.is_empty() {
    <p class="empty">
      "Invite the people who know {@resident.short_name} well. Their guesses can fill the gaps on the sheet."
    </p>
  }
  <ul class="cards">
    for member in @members { <MemberCard resident={@resident} member={member}/> }
  </ul>
  if @is_inviting {
    <RelativeInvitation resident={@resident} on.close={@is_inviting = false}/>
  }
}

view MemberCard(resident: ShownResident, member: FamilyMember) {
  <li class="card stack">
    <div class="row person">
      <Avatar name={member.name}/>
      <div>
        <h3>{member.name}</h3>
        <small class="muted">"{member.relationship} · {member.email}"</small>
      </div>
      <MemberMenu resident={resident} member={member}/>
    </div>
    <div class="row">
      <AccountBadges is_invited={member.is_invited} is_disabled={member.is_disabled}/>
    </div>
  </li>
}

view MemberMenu(resident: ShownResident, member: FamilyMember) {
  action invite_again() {
    skip if running

    announce(
      await Server.family.invite(resident.id, member.name, member.email, member.relationship)
    )
  }

  action remove() {
    skip if running

    question = "Remove {member.name} from {resident.short_name}'s family?"
    detail = "They lose the form, and their guesses leave the sheet."
    if await dialog.confirm(question, detail, "Remove", is_destructive: true) {
      await Server.family.remove(resident.id, member.id)
    }
  }

  <menus.Menu class="ghost icon small end" aria-label="Change {member.name}">
    view label() { <Icon name={icons.ellipsis}/> }
    if member.is_invited {
      <menus.MenuItem on.click={invite_again()}>"Send the invitation again"</menus.MenuItem>
    }
    <menus.MenuItem on.click={remove()}>"Remove from the family"</menus.MenuItem>
  </menus.Menu>
}

fn announce(welcome: Welcome) {
  match welcome {
    :mailed => toasts.show("Their invitation is on its way.", kind: :success)
    :added(name) => toasts.show("{name} already has an account, and now has this form too.")
  }
}

view RelativeInvitation(resident: ShownResident, on.close) {
  <dialog.Dialog aria-label="Invite a relative" on.close={on.close()}>
    <h2>"Invite a relative"</h2>
    <form
      on.submit={
        announce(await Server.family.invite(resident.id, form))
        on.close()
      }
    >
      <Field label="Their name" name="name" required autocomplete="off"/>
      <Field label="Their email" name="email" type="email" required autocomplete="off"/>
      <Field label="Relationship" name="relationship" placeholder="Daughter" required/>
      <p class="muted">
        "Check the address. Whoever reads it can guess {resident.short_name}'s answers, and then see them."
      </p>
      <footer>
        <button type="button" on.click={on.close()}>"Cancel"</button>
        <button class="primary">"Invite"</button>
      </footer>
    </form>
  </dialog.Dialog>
}
