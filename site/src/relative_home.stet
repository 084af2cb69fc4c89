// A relative's first screen, which has a card for each of their residents.
import avatar { Avatar }
import ../../src/guesses
import ./form_screen { Progress }

pub view RelativeHome() {
  live resident_ids = Server.guesses.my_residents()

  <title>"Your family"</title>
  <header>
    <hgroup>
      <h1>"You know them best"</h1>
      <p>
        "We always ask residents themselves first. When they can't tell us, we turn to the relative whose guesses have come closest."
      </p>
    </hgroup>
  </header>
  if @resident_ids is some(ids) {
    if ids.is_empty() {
      <p class="empty">
        "No form is open to you at the moment. The home's staff can add you to one."
      </p>
    }
    <ul class="cards">
      for id in ids { <FormCard resident_id={id}/> }
    </ul>
  }
}

view FormCard(resident_id: Text) {
  live loaded = Server.guesses.form(resident_id)

  form = @loaded else return

  <li class="card stack">
    <div class="row person"><Avatar name={form.name}/><h2>{form.name}</h2></div>
    <Progress lines={form.lines}/>
    <a class="button primary" href="/forms/{resident_id}">"Open {form.short_name}'s form"</a>
  </li>
}
