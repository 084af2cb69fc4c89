// A resident's relatives, with the closest match first.
import avatar { Avatar }
import icons { Icon }
import widgets/dialog
import widgets/menus
import widgets/toasts
import ../../src/family { FamilyMember, Welcome }
import ../../src/reminders
import ../../src/residents { ShownResident }
import ../../src/standings { Standing }
import ./comparison_table { ComparisonTable }
import ./layout { Field }
import ./people_screen { AccountBadges }
import ./resident_layout { ResidentLayout }
import ./score_parts { ScorePips }

view FamilyScreen(id: Text) at "/residents/{id}/family" in ResidentLayout {
  live resident = await Server.residents.one(id)
  live members = await Server.family.list(id)
  live ranking = await Server.standings.of_resident(id)
  var is_inviting = false

  <div class="row">
    <h2>"Who knows {@resident.short_name} best"</h2>
    if not @resident.has_left {
      <button class="primary end" on.click={@is_inviting = true}>
        <Icon name={icons.plus}/>
        "Invite a relative"
      </button>
    }
  </div>
  if @members.is_empty() {
    <p class="empty">
      "Invite the people who know {@resident.short_name} well. Their guesses can fill the gaps on the sheet."
    </p>
  }
  <ul class="cards">
    for standing in @ranking.relatives {
      member = @members.first_where(it => it.id == standing.id) else continue
      <MemberCard
        resident={@resident}
        member={member}
        standing={standing}
        asked={@ranking.comparisons.size}
      />
    }
  </ul>
  if @ranking.relatives.any(it => it.guessed > 0) {
    <h2>"Guess by guess"</h2>
    <ComparisonTable name={@resident.short_name} standings={@ranking}/>
  }
  if @is_inviting {
    <RelativeInvitation resident={@resident} on.close={@is_inviting = false}/>
  }
}

view MemberCard(resident: ShownResident, member: FamilyMember, standing: Standing, asked: Int) {
  live score = standing.score

  <li class="card stack" class.closest={standing.is_closest}>
    <div class="row person">
      <Avatar name={member.name}/>
      <div>
        <h3>{member.name}</h3>
        <small class="muted">"{member.relationship} · {member.email}"</small>
      </div>
      <MemberMenu resident={resident} member={member}/>
    </div>
    <div class="figure">
      if @score.compared() > 0 {
        <p><b>"{@score.matched} of {@score.compared()}"</b> " matched"</p>
        <ScorePips score={@score}/>
      } else {
        <p>"Nothing to compare yet"</p>
      }
      <small class="muted">"Has guessed {standing.guessed} of {asked} questions"</small>
    </div>
    <div class="row badges">
      if standing.is_closest { <span class="badge success">"Closest match"</span> }
      if @score.is_early() { <span class="badge">"Early days"</span> }
      <AccountBadges is_invited={member.is_invited} is_disabled={member.is_disabled}/>
    </div>
  </li>
}

view MemberMenu(resident: ShownResident, member: FamilyMember) {
  action invite_again() {
    skip if running

    await Server.family.invite_again(resident.id, member.id)
    announce(:mailed)
  }

  action remind() {
    skip if running

    await Server.reminders.send(resident.id, member.id)
    toasts.show("Their reminder is on its way.", kind: :success)
  }

  action remove() {
    skip if running

    question = "Remove {member.name} from {resident.short_name}'s family?"
    detail = "They lose the form, and their guesses leave the sheet."
    if await dialog.confirm(question, detail, "Remove", is_destructive: true) {
      await Server.family.remove(resident.id, member.id)
    }
  }

  <menus.Menu class="ghost icon small end" aria-label="Change {member.name}">
    view label() { <Icon name={icons.ellipsis}/> }
    if member.is_invited {
      <menus.MenuItem on.click={invite_again()}>"Send the invitation again"</menus.MenuItem>
    } else if not member.is_disabled and not resident.has_left {
      <menus.MenuItem on.click={remind()}>"Send a reminder"</menus.MenuItem>
    }
    <menus.MenuItem on.click={remove()}>"Remove from the family"</menus.MenuItem>
  </menus.Menu>
}

fn announce(welcome: Welcome) {
  match welcome {
    :mailed => toasts.show("Their invitation is on its way.", kind: :success)
    :added(name) => toasts.show("{name} already has an account, and now has this form too.")
  }
}

view RelativeInvitation(resident: ShownResident, on.close) {
  <dialog.Dialog aria-label="Invite a relative" on.close={on.close()}>
    <h2>"Invite a relative"</h2>
    <form
      on.submit={
        announce(await Server.family.invite(resident.id, form))
        on.close()
      }
    >
      <Field label="Their name" name="name" required autocomplete="off"/>
      <Field label="Their email" name="email" type="email" required autocomplete="off"/>
      <Field label="Relationship" name="relationship" placeholder="Daughter" required/>
      <p class="muted">
        "Check the address. Whoever reads it can guess {resident.short_name}'s answers, and then see them."
      </p>
      <footer>
        <button type="button" on.click={on.close()}>"Cancel"</button>
        <button class="primary">"Invite"</button>
      </footer>
    </form>
  </dialog.Dialog>
}
