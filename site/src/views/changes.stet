// What the last swap did to the final figures and to the rows.
import fields
import icons { Icon }
import extra/data_table
import ../picture/wording { counted }
import ../picture/scale { Contrast, figure_text }
import ../rules/comparison { Difference, FigurePair, Shift }
import ../rules/step { Step }
import ../state/comparing
import ../state/spotlight { Subject }
import ../state/work

pub view Changes(difference: Difference) {
  <div class="stack changes">
    <header>
      <h3 role="status">{verdict(difference)}</h3>
      <button
        class="ghost icon small"
        aria-label="Stop comparing"
        data-tip="Stop comparing"
        on.click={comparing.stop()}
      >
        <Icon name={icons.x}/>
      </button>
    </header>
    <p class="muted cause">{cause(comparing.earlier_steps else [], work.story.steps)}</p>
    if not difference.figures.is_empty() { <FigureChanges pairs={difference.figures}/> }
    <ul class="shifts" aria-label="Rows that changed">
      for index, shift in difference.shifts key index { <ShiftItem shift={shift}/> }
    </ul>
  </div>
}

fn verdict(difference: Difference) -> Text {
  figures = difference.figures.count(pair => pair.has_changed())
  if figures == 0 and difference.rows.is_empty() {
    return if difference.has_regrouped_bars {
      "Only the grouping of the bars changed"
    } else {
      "Nothing changed"
    }
  }

  "{counted(difference.rows.size, "row")} and {counted(figures, "figure")} changed"
}

fn cause(before: [Step], after: [Step]) -> Text {
  at = before.common_prefix(after).size
  if at >= min(before.size, after.size) { return "The clips that changed places are alike." }
  "“{after[at].title()}” now comes before “{before[at].title()}”."
}

data PairRow { id: Int, group: Text, before: F64?, now: F64?, change: F64? }
PairRow is fields.Fields

fn row_for(id: Int, pair: FigurePair) -> PairRow {
  (before, now) = (pair.before?.value, pair.after?.value)
  change = if before is some(from) and now is some(to) {
    some(if pair.has_changed() { to - from } else { 0.0 })
  } else {
    none
  }

  PairRow { id, group: pair.label, before, now, change }
}

fn written(row: PairRow) -> Contrast {
  (before, now) = (row.before.map(figure_text) else "–", row.now.map(figure_text) else "–")
  from = row.before else return Contrast { before, now, change: "new" }
  to = row.now else return Contrast { before, now, change: "gone" }
  if row.change == 0.0 {
    Contrast { before, now, change: "same" }
  } else {
    Contrast.between(from, to)
  }
}

// Longer figures than 1,234,567 leave no room for a name beside them.
fn is_crowded(row: PairRow) -> Bool {
  texts = written(row)
  [texts.before, texts.now, texts.change].any(text => text.char_count() > 9)
}

view FigureChanges(pairs: [FigurePair]) {
  live rows = List.filled_by(pairs.size, id => row_for(id, pairs[id]))
  live columns = [
    data_table.column("group", "Group"), data_table.column("before", "Before"),
    data_table.column("now", "Now"), data_table.column("change", "Change"),
  ]
  live table = data_table.table(@rows, row => "{row.id}", @columns)

  <data_table.Table
    class={if @rows.any(is_crowded) { "figures crowded" } else { "figures" }}
    table={@table}
    label="Final figures, before and now"
    cards={false}
  >
    view cell(row, field) {
      match field {
        "group" => "{row.group}"
        "before" => "{written(row).before}"
        "now" => "{written(row).now}"
        else => <span class={if row.change == 0.0 { "muted" } else { "changed" }}>
          {written(row).change}
        </span>
      }
    }
  </data_table.Table>
  if @table.page_count > 1 { <data_table.Footer table={@table}/> }
}

view ShiftItem(shift: Shift) {
  live subject = Subject.shift(shift.from, shift.to)

  <li>
    <button
      class="plain"
      aria-pressed={spotlight.subject == @subject}
      on.click={spotlight.toggle(@subject)}
    >
      <strong>{counted(shift.rows.size, "row")}</strong>
      if shift.from == shift.to {
        <span>"{shift.to} still, but in another place"</span>
      } else {
        <span><span class="muted">"{shift.from} → "</span>{shift.to}</span>
      }
    </button>
  </li>
}
