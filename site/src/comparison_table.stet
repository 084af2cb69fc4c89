// Every relative's guesses beside the resident's answers, so that staff can see why a score is what
// it is.
import fields
import extra/data_table
import ../../share/outcomes { OutcomeKind }
import ../../share/scores { Pair }
import ../../src/standings { Comparison, Standings }
import ./score_parts { VerdictIcon }

data Row { id: Int, heading: Text }

Row is fields.Fields

const on_one_page = data_table.Query { page_size: 1_000 }

pub view ComparisonTable(name: Str, standings: Standings) {
  // A question that nobody has guessed has nothing to compare.
  live guessed = standings.comparisons.filter(it => it.guesses.any(guess => guess is not none))
  live rows = @guessed.map(it => Row { id: it.question_id, heading: it.heading })
  live columns = [
    data_table.column("heading", "Question", sortable: false),
    data_table.column("answer", "{name} said", has_data: false),
  ] + standings.relatives.map(it => data_table.column(it.id, it.name, has_data: false))
  live table = data_table.table(@rows, row => "{row.id}", @columns, on_one_page)

  <data_table.Table table={@table} label="Guesses beside answers" class="pin-first" cards={false}>
    view cell(row, field) {
      comparison = @guessed.first_where(it => it.question_id == row.id) else return
      match field {
        "heading" => "{comparison.heading}"
        "answer"
          if comparison.answer is none and comparison.would_rather_not_say => <span class="outcome">
            {OutcomeKind.rather_not_say.label}
          </span>
        "answer" => <b>{comparison.answer?.label() else "–"}</b>
        else => {
          if standings.relatives.find_where(it => it.id == field) is some(position) {
            <GuessCell
              pair={Pair { answer: comparison.answer, guess: comparison.guesses[position] }}
            />
          }
        }
      }
    }
  </data_table.Table>
}

view GuessCell(pair: Pair) {
  <span class="verdict">
    <VerdictIcon verdict={pair.verdict()}/>
    {pair.guess?.label() else "–"}
    if pair.verdict() is not :not_counted {
      <span class="sr-only">" ({pair.verdict().name})"</span>
    }
  </span>
}
