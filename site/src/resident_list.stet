// The staff's list of residents.
import icons { Icon }
import extra/data_table
import widgets/dialog
import ../../src/residents
import ./layout { Field }

pub view ResidentList() {
  live everyone = Server.residents.list()
  live columns = [data_table.column("name", "Resident"), data_table.column("room", "Room")]
  live table = data_table.table(@everyone, resident => resident.id, @columns, default_sort: "name")
  var is_adding = false

  <title>"Residents"</title>
  <header>
    <h1>"Residents"</h1>
    <button class="primary" on.click={@is_adding = true}>
      <Icon name={icons.plus}/>
      "Add a resident"
    </button>
  </header>
  <data_table.Search table={@table}/>
  <data_table.Table table={@table} label="Residents" empty="Nobody has been added yet."/>
  <data_table.Footer table={@table}/>
  if @is_adding { <NewResident on.close={@is_adding = false}/> }
}

view NewResident(on.close) {
  <dialog.Dialog aria-label="Add a resident" on.close={on.close()}>
    <h2>"Add a resident"</h2>
    <form
      on.submit={
        _ = await Server.residents.add(form)
        on.close()
      }
    >
      <Field label="Full name" name="name" required autocomplete="off"/>
      <Field label="Likes to be called" name="known_as" autocomplete="off"/>
      <Field label="Room" name="room" autocomplete="off"/>
      <footer>
        <button type="button" on.click={on.close()}>"Cancel"</button>
        <button class="primary">"Add"</button>
      </footer>
    </form>
  </dialog.Dialog>
}
