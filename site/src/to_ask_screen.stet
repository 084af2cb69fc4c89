// Everyone who has a question due, with whoever has waited longest first.
import locale
import extra/data_table
import ../../src/to_ask { Visit }
import ./layout { Shell }
import ./printing { CopyDate, PrintButton, StaffOnly }

// Those who have never been asked come first. The second sort is stable, so ties go by name.
fn in_order(take visits: List<Visit>) -> List<Visit> {
  locale.sort_by(edit visits, visit => visit.name)
  visits.sort_by(visit => visit.last_asked?.ms() else Int.min_value())
  visits
}

view ToAskScreen() at "/to-ask" in Shell {
  live visits = await Server.to_ask.list()

  <title>"To ask"</title>
  <StaffOnly/>
  <header>
    <hgroup>
      <h1>"To ask"</h1>
      <p>"Whoever has waited longest comes first." <CopyDate/></p>
    </hgroup>
    <PrintButton/>
  </header>
  if @visits.is_empty() {
    <p class="empty">"Nobody is due to be asked."</p>
  } else {
    <VisitTable visits={in_order(@visits)}/>
  }
}

view VisitTable(visits: List<Visit>) {
  live columns = [
    data_table.column("name", "Resident", sortable: false, cell_class: "wrap"),
    data_table.column("room", "Room", sortable: false, cell_class: "wrap"),
    data_table.column("when", "Last asked", has_data: false),
    data_table.column("headings", "Due", cell_class: "wrap", has_data: false),
  ]

  // A printout has to have everyone.
  live on_one_page = data_table.Query { page_size: visits.size }
  live table = data_table.table(visits, visit => visit.resident_id, @columns, @on_one_page)

  <data_table.Table table={@table} label="Residents to ask" class="to-ask">
    view cell(visit, field) {
      match field {
        "name" => <b>{visit.name}</b>
        "when" => "{if visit.last_asked is some(moment) { locale.moment_date(moment) } else { "Never" }}"
        "headings" => <DueHeadings visit={visit}/>
        else => "{@table.cell_text(visit, field)}"
      }
    }
  </data_table.Table>
}

view DueHeadings(visit: Visit) {
  <ul class="due">
    for question in visit.due {
      <li>
        <a
          href="/residents/{visit.resident_id}/ask?question={question.id}"
          aria-label="{question.heading}, for {visit.name}"
        >
          {question.heading}
        </a>
      </li>
    }
  </ul>
}
