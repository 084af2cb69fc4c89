// The staff's list of residents.
import avatar { Avatar }
import editing { Draft }
import icons { Icon }
import locale
import router
import extra/data_table
import widgets/dialog
import ../../src/residents
import ../../src/sheets { Tally }
import ../../src/state { Profile }
import ./details_screen { ProfileFields }
import ./preference_parts { TallyBar }

pub view ResidentList() {
  var is_adding = false
  var shows_left = false
  live shown = Server.residents.list(@shows_left)
  live columns = [
    data_table.column("name", "Resident"),
    data_table.column("room", "Room"),
    data_table.column("sheet", "Sheet", has_data: false),
    data_table.column("tally.ask_again", "To ask again", searchable: false),
    data_table.column("closest", "Closest match", has_data: false),
  ]
  live table = data_table.table(@shown, resident => resident.id, @columns, default_sort: "name")

  <title>"Residents"</title>
  <header>
    <h1>"Residents"</h1>
    <button class="primary" on.click={@is_adding = true}>
      <Icon name={icons.plus}/>
      "Add a resident"
    </button>
  </header>
  <div class="row">
    <data_table.Search table={@table}/>
    <div class="segmented end" role="group" aria-label="Who to list">
      <button aria-pressed={not @shows_left} on.click={@shows_left = false}>"Living here"</button>
      <button aria-pressed={@shows_left} on.click={@shows_left = true}>"Have left"</button>
    </div>
  </div>
  <data_table.Table
    table={@table}
    label="Residents"
    empty={if @shows_left { "Nobody has left." } else { "Add a resident to begin their sheet." }}
  >
    view cell(resident, field) {
      match field {
        "name" => <span class="row person">
          <Avatar name={resident.name}/>
          <a class="row-link" href="/residents/{resident.id}">{resident.name}</a>
        </span>
        "sheet" => <SheetProgress tally={resident.tally}/>
        "tally.ask_again" => "{if resident.tally.ask_again == 0 { "–" } else { "{resident.tally.ask_again}" }}"
        "closest" => "{if resident.closest.is_empty() { "–" } else { locale.list(resident.closest) }}"
        else => "{@table.cell_text(resident, field)}"
      }
    }
  </data_table.Table>
  <data_table.Footer table={@table}/>
  if @is_adding { <NewResident on.close={@is_adding = false}/> }
}

view SheetProgress(tally: Tally) {
  <div class="progress">
    <TallyBar tally={tally}/>
    <small class="muted">
      "{tally.own} own, "
      if tally.declined > 0 { "{tally.declined} would rather not say, " }
      "{tally.guessed} guessed, {tally.unknown} not known"
    </small>
  </div>
}

view NewResident(on.close) {
  var draft = Draft<Profile>.blank()

  <dialog.Dialog aria-label="Add a resident" on.close={on.close()}>
    <h2>"Add a resident"</h2>
    <form
      edits={edit @draft}
      key={1}
      on.submit={
        id = await Server.residents.add(form)
        router.push("/residents/{id}/ask")
      }
    >
      <ProfileFields profile={edit @draft}/>
      <footer>
        <button type="button" on.click={on.close()}>"Cancel"</button>
        <button class="primary">"Add"</button>
      </footer>
    </form>
  </dialog.Dialog>
}
