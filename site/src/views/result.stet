// The final figures, and how the table came down to them.
import fields
import icons { Icon }
import extra/data_table
import widgets/toasts
import ../picture/caption { in_words }
import ../picture/wording { counted }
import ../picture/scale { figure_text }
import ../state/showing
import ../state/spotlight
import ../state/work

pub view Result() {
  <div class="stack result">
    <p class="muted">
      "Does the order matter? Press "
      <strong>"Swap"</strong>
      " between two clips, to see which rows and figures change."
    </p>
    <Figures/>
    <Funnel/>
    <button class="small" on.click={copy_story()}>
      <Icon name={icons.clipboard_copy}/>"Copy the story as text"
    </button>
  </div>
}

action copy_story() {
  skip if running

  if await Clipboard.write(in_words(showing.film)) {
    toasts.show("The captions and figures are copied.", kind: :success)
  } else {
    toasts.show("This browser wouldn't copy the text.", kind: :error)
  }
}

data FigureRow { id: Int, name: Text, group: Text, count: Int, average: F64 }
FigureRow is fields.Fields

view Figures() {
  live rows = work.story.figures_at(work.story.ending()).map(((dot, it)) => {
    FigureRow {
      id: dot,
      name: work.story.dots[dot].name,
      group: it.label,
      count: it.count,
      average: it.value,
    }
  })

  live columns = [
    data_table.column("group", "Group"), data_table.column("count", "Values"),
    data_table.column("average", "Average"),
  ]
  live table = data_table.table(@rows, row => "{row.id}", @columns)

  if @rows.is_empty() {
    <p>"No bars are left at the end. An Average clip makes one for each group that has numbers."</p>
    return
  }

  <data_table.Table class="figures" table={@table} label="Final figures" cards={false}>
    view cell(row, field) {
      match field {
        "group" => <button
          class="link"
          aria-label="Light the rows in {row.name}"
          on.click={spotlight.toggle_bar(row.id, work.story.steps.size)}
        >
          {row.group}
        </button>
        "count" => "{row.count.with_commas()}"
        else => "{figure_text(row.average)}"
      }
    }
  </data_table.Table>
  if @table.page_count > 1 { <data_table.Footer table={@table}/> }
}

// How many dots are left after each clip.
view Funnel() {
  <ol class="funnel" aria-label="Dots left after each clip">
    for index, step in work.story.steps key index {
      dots = work.story.stages[index + 1].ledger.visible_dots().size
      <li
        class="kind-{step.kind().name}"
        style.--share="{F64(dots) * 100.0 / F64(work.story.row_count)}%"
      >
        <span>{step.title()}</span>
        <strong>{counted(dots, "dot")}</strong>
      </li>
    }
  </ol>
}
