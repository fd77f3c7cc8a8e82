// The final figures.
import fields
import extra/data_table
import ../picture/scale { figure_text }
import ../state/work

data FigureRow { id: Text, group: Text, count: Int, average: F64 }
FigureRow is fields.Fields

pub view Result() {
  live figures = work.story.figures_at(work.story.ending())
  live rows = @figures.map(((dot, it)) => FigureRow {
    id: "{dot}",
    group: it.label,
    count: it.count,
    average: it.value,
  })

  live columns = [
    data_table.column("group", "Group"), data_table.column("count", "Values"),
    data_table.column("average", "Average"),
  ]
  live table = data_table.table(@rows, row => row.id, @columns)

  <div class="stack">
    if @figures.is_empty() {
      <p class="muted">
        "No bars are left at the end. An Average clip makes one for each group that has numbers."
      </p>
    } else {
      <data_table.Table class="figures" table={@table} label="Final figures" cards={false}>
        view cell(row, field) {
          if field == "average" {
            {figure_text(row.average)}
          } else {
            {@table.cell_text(row, field)}
          }
        }
      </data_table.Table>
      if @table.page_count > 1 { <data_table.Footer table={@table}/> }
    }
    <p class="muted">
      "Does the order matter? Press "
      <strong>"Swap"</strong>
      " between two clips, to see which rows and figures change."
    </p>
  </div>
}
