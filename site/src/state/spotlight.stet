// The rows that are picked out on the stage, while the others are dimmed.
import ../picture/wording { counted }
import ../rules/dot { Identity }
import ../rules/journey { rows_in_average }
import ./comparing
import ./work

pub type Subject =
  | changes
  | shift(from: Text, to: Text)
  // A bar's rows are those that it had where it was picked, wherever the playhead goes next.
  | average(bar: Identity, steps_done: Size)

pub var subject: Subject? = none

// These are empty when there's nothing to pick out, and then no row is dimmed.
pub live rows = @subject.map(it => rows_of(it)) else []
pub live is_lit = if @rows.is_empty() { List<Bool>() } else { flags_for(@rows) }

pub live description = match @subject {
  some(:average(identity, _)) if work.story.dot_with(identity) is some(dot) =>
    "{counted(@rows.size, "row")} in {work.story.dots[dot].name}"
  else => "{counted(@rows.size, "row")} that the swap changed"
}

fn rows_of(wanted: Subject) -> List<Size> {
  match wanted {
    :average(identity, steps_done) =>
      work.story.dot_with(identity).map(dot => rows_in_average(work.story, dot, steps_done)) else []
    :changes => comparing.difference?.rows else []
    :shift(from, to) =>
      comparing.difference?.shifts.first_where(it => it.from == from and it.to == to)?.rows else []
  }
}

fn flags_for(found: [Size]) -> List<Bool> {
  var flags = List.filled(work.story.row_count, false)
  for row in found { flags[row] = true }
  flags
}

pub fn show(wanted: Subject?) { @subject = wanted }

// Picking the bar that's lit puts it out, unless it has other rows by now.
pub fn toggle_bar(dot: Size, steps_done: Size) {
  identity = work.story.identity_of(dot)
  wanted = Subject.average(identity, steps_done)
  is_lit_now = @subject is some(:average(lit, _)) and lit == identity and @rows == rows_of(wanted)
  @subject = if is_lit_now { none } else { wanted }
}

pub fn toggle(wanted: Subject) {
  @subject = if @subject == wanted { none } else { wanted }
}
