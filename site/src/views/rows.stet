// The table itself, with where each row is now and what becomes of it.
import browser
import fields
import icons { Icon }
import extra/data_table { Column, DataTable }
import ../picture/wording { counted }
import ../rules/audit { audit_file }
import ../rules/dot { row_name }
import ../rules/journey { whereabouts }
import ../state/comparing
import ../state/following
import ../state/showing
import ../state/spotlight
import ../state/work

// The table's own columns aren't known in advance, so they can't be fields. `cells` has their text
// run together, for the search.
data Record { number: Int, cells: Text, fate: Text, outcome: Text, before: Text }
Record is fields.Fields

fn record_for(row: Size) -> Record {
  Record {
    number: row + 1,
    cells: work.sheet.rows[row].map(cell => cell.label()).join(" "),
    fate: work.outcomes[row].heading(),
    outcome: work.outcomes[row].words,
    before: comparing.difference?.before.get(row)?.words else "",
  }
}

fn columns_now() -> List<Column> {
  var columns = [data_table.column("number", "Row", also_shows: ["cells"])].list()
  for position, name in work.sheet.names() {
    is_numeric = work.sheet.is_numeric(position)
    columns.push(data_table.column("{position}", name, numeric: is_numeric, has_data: false))
  }

  columns.push(data_table.column("now", "At the playhead", width: 420, has_data: false))
  columns.push(data_table.column("outcome", "In the end"))
  if comparing.difference is not none {
    columns.push(data_table.column("before", "Before the swap"))
  }

  columns.push(data_table.column("fate", "Outcome", filter: true, hidden: true))
  columns
}

fn download() {
  text = audit_file(work.sheet, work.outcomes, comparing.difference?.before else [])
  Files.download(File([text], "rows-and-outcomes.csv"))
}

pub view Rows() {
  live listed = if spotlight.rows.is_empty() {
    work.story.stages[0].ledger.visible_dots()
  } else {
    spotlight.rows
  }

  live records = @listed.map(row => record_for(row))
  live columns = columns_now()
  live table = data_table.table(@records, record => "{record.number}", @columns)

  <section class="rows" aria-label="Rows">
    <h2>
      if spotlight.rows.is_empty() {
        "All {counted(@listed.size, "row")}"
      } else {
        "The {spotlight.description}"
      }
    </h2>
    <DataTable table={@table} label="Rows" cards={false}>
      view cell(record, field) { <RecordCell record={record} field={field}/> }
      view buttons() {
        if not spotlight.rows.is_empty() {
          <button class="ghost" on.click={spotlight.show(none)}>"List all rows"</button>
        }
        <button on.click={download()}><Icon name={icons.download}/>"Download all rows"</button>
      }
    </DataTable>
  </section>
}

view RecordCell(record: Record, field: Text) {
  row = record.number - 1

  if row >= work.story.row_count { return }
  match field {
    "number" => <button class="link" aria-label="Follow {row_name(row)}" on.click={follow(row)}>
      {record.number.with_commas()}
    </button>
    "now" => "{whereabouts(work.story, showing.frame.ledger, row)}"
    "outcome" => "{record.outcome}"
    "before" => "{record.before}"
    "fate" => "{record.fate}"
    else => if field.to_int() is some(position)
        and work.sheet.rows[row].get(position) is some(cell) {
      <span class.muted={cell == :blank}>{cell.label()}</span>
    }
  }
}

fn follow(row: Size) {
  following.pick(row)
  Window.scroll_into_view("stage")
}
