// The dialog in which someone gives the page a table of their own.
import icons { Icon }
import uploads
import widgets/dialog
import ../picture/wording { counted }
import ../rules/decimal_mark { DecimalMark }
import ../rules/draft { Draft }
import ../rules/sheet { Sheet }
import ../rules/unreadable { Unreadable, max_bytes, max_rows }
import ../state/editing
import ../state/player
import ../state/work

pub var is_open = false

// The text and its mark outlast the dialog, so closing that by accident loses nothing.
var draft = ""
var draft_mark = DecimalMark.guess
var file_problem = ""

pub fn open() {
  player.pause()
  @file_problem = ""
  @is_open = true
}

pub fn open_with(text: Str) {
  @draft = text
  @draft_mark = :guess
  open()
}

type Reading = empty | fine(summary: Text, quotes: List<Text>) | faulty(reason: Text)

fn reading_of(text: Str, mark: DecimalMark) -> Reading {
  if text.is_blank() { return :empty }
  sheet = Sheet.read(text, mark: mark) catch problem { return :faulty(problem.message()) }
  summary = "{counted(sheet.rows.size, "row")}, under {sheet.names().join(", ")}"

  // A wrong mark is out by a factor of a thousand.
  with_commas = sheet.names()
    .filter(name => sheet.notation_of(name) == :comma and sheet.is_numeric(sheet.position_of(name)))
  if with_commas.is_empty() { return :fine(summary, []) }
  :fine(
    "{summary}. Commas are read as decimal marks in {with_commas.join(", ")}.",
    if mark == :guess { with_commas.filter_map(name => quote_from(sheet, name)) } else { [] },
  )
}

// One such cell can decide a guess, and it may be a typo.
fn quote_from(sheet: Sheet, column: Str) -> Text? {
  position = sheet.position_of(column)
  row = try sheet.first_needing_comma(position)
  cell = sheet.rows[row][position].label()
  "In {column}, “{cell}” in row {(row + 1).with_commas()} is a number only with a decimal comma."
}

action read_file(file: File) {
  restart if running

  if Files.size(file) > max_bytes {
    @file_problem = Unreadable.too_large.message()
  } else if await Files.read_text(file) is some(text) {
    @draft = text
    @file_problem = ""
  } else {
    @file_problem = "That file isn't UTF-8 text. Save it as CSV, or copy its cells and paste them."
  }
}

fn load_current() {
  current = match work.source {
    :sample(sample) => Draft { text: sample.text(), mark: work.mark }
    :pasted(text) => Draft { text, mark: work.mark }
    :received(_) => Draft.of(work.sheet)
  }

  @draft = current.text
  @draft_mark = current.mark
  if not current.misread.is_empty() {
    @file_problem = "No one decimal mark reads every column as it was sent, so check the numbers in {current.misread.join(", ")}."
  }
}

fn submit() {
  project = work.project.with_table(@draft, @draft_mark) catch _ { return }
  editing.open(project)
  @draft = ""
  @draft_mark = :guess
  @is_open = false
}

pub view PasteDialog() {
  live reading = reading_of(@draft, @draft_mark)

  <dialog.Dialog class="paste" aria-label="Paste a table" on.close={@is_open = false}>
    <form on.submit={submit()}>
      <h2>"Paste a table"</h2>
      <p class="muted">
        "Copy cells from a spreadsheet, or use CSV. The first line names the columns, and up to "
        "{max_rows.with_commas()} rows can follow. Nothing leaves this browser."
      </p>
      <uploads.DropZone on.files={if value.first() is some(file) { read_file(file) }}>
        <textarea
          aria-label="Table"
          autofocus
          wrap="off"
          spellcheck="false"
          placeholder="shop,month,sales"
          value={edit @draft}
          on.input={@file_problem = ""}
        ></textarea>
      </uploads.DropZone>
      <label class="mark">
        "Decimal mark"
        <select value={edit @draft_mark}>
          for mark in DecimalMark.all { <option value={mark.name}>{mark.label}</option> }
        </select>
      </label>
      <p role="status">
        if not @file_problem.is_empty() { <span class="danger">{@file_problem}</span> }
        match @reading {
          :empty => <span class="muted">"You can also drop a file on the box."</span>
          :fine(summary, quotes) => {
            <span class="success">{summary}</span>
            for index, quote in quotes key index { <span>{quote}</span> }
          }
          :faulty(reason) => <span class="danger">{reason}</span>
        }
      </p>
      <footer>
        <uploads.FileButton
          class="ghost"
          accept=".csv,.tsv,.txt"
          multiple={false}
          on.files={if value.first() is some(file) { read_file(file) }}
        >
          <Icon name={icons.folder_open}/>"Open a file"
        </uploads.FileButton>
        <button type="button" class="ghost" on.click={load_current()}>
          "Edit the current table"
        </button>
        <button type="button" class="end" on.click={@is_open = false}>"Cancel"</button>
        <button class="primary" disabled={@reading is not :fine(_, _)}>"Use this table"</button>
      </footer>
    </form>
  </dialog.Dialog>
}
