// How much of each column may be hidden from a colleague, without changing what the clips do.
import ./step { Step }

// The most private comes last.
pub table Privacy | label: Str {
  keep            | "Keep"
  disguise        | "Disguise"
  leave_out       | "Leave out"
}

fn rules_out(step: Step, column: Str, privacy: Privacy) -> Bool {
  match (privacy, step) {
    (:keep, _) => false
    // These go by what a cell says. The others only ask which cells are blank or alike.
    (_, :average(_) | :remove_matching(_)) => step.columns().has(column)
    (_, :merge_duplicates(_, keep)) if keep.column() == column => true
    (:disguise, _) => false
    (:leave_out, :remove_blanks([]) | :merge_duplicates([], _)) => true
    (:leave_out, _) => step.columns().has(column)
  }
}

// The first step that rules the choice out.
pub fn obstacle(steps: [Step], column: Str, privacy: Privacy) -> Step? {
  claim (result is none) == steps.all(step => can_run_with(step, column, privacy))
  claim if result is some(step) { steps.has(step) and not can_run_with(step, column, privacy) }

  steps.first_where(step => rules_out(step, column, privacy))
}

pub spec fn can_run_with(step: Step, column: Str, privacy: Privacy) -> Bool {
  match step {
    :average(averaged) => averaged != column or privacy == :keep
    :remove_matching(condition) => condition.column != column or privacy == :keep
    :group(names) => not names.has(column) or privacy != :leave_out
    :merge_duplicates(_, :best(_, decider)) if decider == column => privacy == :keep
    :remove_blanks(names) | :merge_duplicates(names, _) =>
      (not names.is_empty() and not names.has(column)) or privacy != :leave_out
  }
}

spec fn is_allowed(steps: [Step], column: Str, privacy: Privacy) -> Bool {
  steps.all(step => can_run_with(step, column, privacy))
}

// What was wanted, if that's allowed, and otherwise what the column starts at.
pub fn privacy_of(steps: [Step], column: Str, wanted: Privacy?) -> Privacy {
  claim is_allowed(steps, column, result)
  claim if wanted is some(choice) and is_allowed(steps, column, choice) {
    result == choice
  } else if steps.any(step => step is :group(names) and names.has(column)) {
    result == :keep
  } else {
    every other: Privacy {
      if is_allowed(steps, column, other) { Int(other) <= Int(result) }
    }
  }

  if wanted is some(choice) and obstacle(steps, column, choice) is none { return choice }

  // A group's name is what its bar is called.
  if steps.any(step => step is :group(names) and names.has(column)) { return :keep }
  if obstacle(steps, column, :leave_out) is none { return :leave_out }
  if obstacle(steps, column, :disguise) is none { :disguise } else { :keep }
}
