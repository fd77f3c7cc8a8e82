// The bars that are on show after so many steps, each with a button that lights its rows.
import fields
import extra/data_table
import ../picture/scale { figure_text }
import ../state/spotlight
import ../state/work

data FigureRow { id: Int, name: Text, group: Text, count: Int, average: F64 }
FigureRow is fields.Fields

pub view Figures(steps_done: Size, label: Str) {
  live rows = work.story.figures_at(work.story.stages[steps_done]).map(((dot, it)) => {
    FigureRow {
      id: dot,
      name: work.story.dots[dot].name,
      group: it.label,
      count: it.count,
      average: it.value,
    }
  })

  live columns = [
    data_table.column("group", "Group"), data_table.column("count", "Values"),
    data_table.column("average", "Average"),
  ]
  live table = data_table.table(@rows, row => "{row.id}", @columns)

  if @rows.is_empty() { return }

  <data_table.Table class="figures" table={@table} label={label} cards={false}>
    view cell(row, field) {
      match field {
        "group" => <button
          class="link"
          aria-label="Light the rows in {row.name}"
          on.click={spotlight.toggle_bar(row.id, steps_done)}
        >
          {row.group}
        </button>
        "count" => "{row.count.with_commas()}"
        else => "{figure_text(row.average)}"
      }
    }
  </data_table.Table>
  if @table.page_count > 1 { <data_table.Footer table={@table}/> }
}
