// The dialog in which someone makes a file of the story, for a colleague.
import browser
import fields
import icons { Icon }
import extra/data_table { Query }
import widgets/dialog
import widgets/toasts
import ../rules/packing { Cover, pack, sent_columns, usual_title }
import ../rules/parcel { check_outline, max_note, max_title }
import ../rules/privacy { Privacy, obstacle, privacy_of }
import ../rules/unreadable { max_columns }
import ../state/player
import ../state/work

const previewed_rows = 5

pub var is_open = false

var cover = Cover {}
var wanted = Map<Text, Privacy>()

// Why the file couldn't be written, which isn't known until that's tried.
var refusal = ""

// What was said about one table means nothing for another.
task forget {
  restart on work.source

  @cover = Cover {}
  @wanted = Map()
}

live choices = work.sheet.names().map(name => privacy_of(work.story.steps, name, @wanted.get(name)))

pub fn open() {
  player.pause()

  // A column that starts out hidden stays so. One that starts at Keep may not always have to.
  for position, privacy in copy @choices {
    name = work.sheet.columns[position].name
    if privacy != :keep and not @wanted.has(name) { @wanted[name] = privacy }
  }

  @refusal = ""
  @is_open = true
}

fn choose(column: Str, privacy: Privacy) {
  @wanted[column] = privacy
  @refusal = ""
}

fn outline_problem() -> Text? {
  Cover { title, note } = @cover.trimmed()
  check_outline(title, note, @choices.count(privacy => privacy != :leave_out)) catch problem {
    return problem.message()
  }

  none
}

fn download() {
  parcel = pack(work.sheet, work.timeline, @choices, @cover, received: work.received)
  text = parcel.file() catch problem {
    @refusal = problem.message()
    return
  }

  Files.download(File([text], "{parcel.title}.story.json"))
  toasts.show("The story is downloaded, and ready to pass on.", kind: :success)
  @is_open = false
}

pub view SendDialog() {
  live problem = outline_problem()

  <dialog.Dialog class="sending" aria-label="Send the story" on.close={@is_open = false}>
    <form on.submit={download()}>
      <h2>"Send the story"</h2>
      <div class="parts">
        <p class="muted">
          "This downloads one file, with the rows and the clips, for you to pass on. Your colleague opens this page, presses “Open a story” and chooses the file. Nothing goes over the network."
        </p>
        <label>
          "Title"
          <input aria-label="Title" autofocus placeholder={usual_title} value={edit @cover.title}/>
          <small>"Up to {max_title} characters."</small>
        </label>
        <label>
          "Note"
          <textarea aria-label="Note" value={edit @cover.note}></textarea>
          <small>"Optional, and up to {max_note} characters."</small>
        </label>
        <h3>"Columns"</h3>
        <p class="muted">
          "A disguise puts a code such as #1 in place of each value. It still shows which rows are alike, and the order of the values."
        </p>
        <ul class="choices">
          for position, name in work.sheet.names() key name {
            <Choice column={name} position={position}/>
          }
        </ul>
        <Preview/>
      </div>
      <footer>
        <p class="danger" role="status">{@problem else @refusal}</p>
        <button type="button" on.click={@is_open = false}>"Cancel"</button>
        <button class="primary" disabled={@problem is not none}>
          <Icon name={icons.download}/>"Download"
        </button>
      </footer>
    </form>
  </dialog.Dialog>
}

view Choice(column: Text, position: Size) {
  <li>
    <strong>{column}</strong>
    <div class="options" role="radiogroup" aria-label={column}>
      for privacy in Privacy.all {
        <label>
          <input
            type="radio"
            name="column-{position}"
            aria-label="{privacy.label} {column}"
            checked={@choices.get(position) == privacy}
            disabled={obstacle(work.story.steps, column, privacy) is not none}
            on.change={choose(column, privacy)}
          />
          {privacy.label}
        </label>
      }
    </div>
    if obstacle(work.story.steps, column, :disguise) is some(step) {
      <small class="muted">"Can only be kept, since “{step.title()}” needs its values."</small>
    } else if obstacle(work.story.steps, column, :leave_out) is some(step) {
      <small class="muted">"Can't be left out, since “{step.title()}” uses it."</small>
    }
  </li>
}

data PreviewLine { position: Int, name: Text }
PreviewLine is fields.Fields

// The table is turned on its side, so that sixty columns fit without scrolling sideways.
view Preview() {
  live sent = sent_columns(work.sheet, @choices)
  live shown = min(work.sheet.rows.size, previewed_rows)
  live lines =
    List.filled_by(@sent.size, position => PreviewLine { position, name: @sent[position].name })
  live columns = [data_table.column("name", "Column", sortable: false)]
    + List.filled_by(@shown, row => data_table.column("{row}", "Row {row + 1}", has_data: false))
  live table =
    data_table.table(@lines, line => line.name, @columns, Query { page_size: max_columns })

  if @sent.is_empty() { return }

  <h3>
    "The first {if @shown == 1 { "row, as it" } else { "{@shown} rows, as they" }}'ll be sent"
  </h3>
  <data_table.Table class="preview" table={@table} label="Preview" cards={false}>
    view cell(line, field) {
      if field == "name" {
        <strong>{line.name}</strong>
      } else if field.to_int() is some(row) and @sent.get(line.position) is some(column) {
        cell = column.cell(row)
        <span class.muted={cell == :blank}>{cell.label()}</span>
      }
    }
  </data_table.Table>
}
