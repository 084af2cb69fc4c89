// A resident's name and room, and whether they still live here.
import editing { Draft }
import widgets/dialog
import widgets/toasts
import ../../src/residents { ShownResident }
import ../../src/state { Profile }
import ./layout { Field }
import ./resident_layout { ResidentLayout }
import ./unsaved

view DetailsScreen(id: Text) at "/residents/{id}/details" in ResidentLayout {
  live resident = await Server.residents.one(id)
  var draft = Draft.of(@resident.profile)

  <div class="columns start">
    <form
      id={unsaved.form_id}
      class="card"
      edits={edit @draft}
      key={id}
      on.submit={
        await Server.residents.update(id, form)
        toasts.show("The details are saved.", kind: :success)
      }
    >
      <ProfileFields profile={edit @draft}/>
      <footer><button class="primary">"Save"</button></footer>
    </form>
    <Residence resident={@resident}/>
  </div>
}

pub view ProfileFields(edit profile: Draft<Profile>) {
  <Field label="Full name" value={edit @profile.name} required autocomplete="off"/>
  <Field label="Likes to be called" value={edit @profile.known_as} autocomplete="off"/>
  <Field label="Room" value={edit @profile.room} autocomplete="off"/>
}

view Residence(resident: ShownResident) {
  action mark_as_left() {
    skip if running

    question = "Has {resident.profile.name} left the home?"
    if await dialog.confirm(question, accept: "Yes, they've left", is_destructive: true) {
      await Server.residents.set_has_left(resident.id, true)
    }
  }

  <div class="card stack aside">
    if resident.has_left {
      <h2>"Coming back"</h2>
      <p class="muted">"Their sheet, their family and all the guesses come back as they were."</p>
      <button on.click={await Server.residents.set_has_left(resident.id, false)}>
        "Move back in"
      </button>
    } else {
      <h2>"Leaving the home"</h2>
      <p class="muted">
        "Their family's form closes, and staff can still read their sheet. You can undo this."
      </p>
      <button on.click={mark_as_left()}>"Mark as left"</button>
    }
  </div>
}
