// The settings of the clip that the playhead is in.
import icons { Icon }
import text_search
import widgets/combobox { MultiSelect, Option }
import ../rules/keeping { Extreme, Keep }
import ../rules/step { Comparison, Condition, Kind, Step }
import ../rules/suggestions { suggested_decider }
import ../rules/timeline { Clip, length_near, longest, shortest }
import ../state/editing
import ../state/player
import ../state/work
import ./figures { Figures }
import ./track { KindIcon }
import ./transport { seconds }

table explanation(kind: Kind) -> Str {
  :blanks     => "Removes each dot that has a blank in one of these columns, with any rows that were merged into it."
  :matching   => "Removes each dot that meets this condition. A blank never does. After an average, it's the bars that are tested."
  :duplicates => "Merges dots that match in these columns into one of them, which keeps its own values. It only looks within a group."
  :group      => "Sorts the dots into a group for each value, in place of any earlier grouping."
  :average    => "Merges each group into one dot at its mean. A dot that has no number in this column is removed."
}

pub view ClipSettings() {
  if work.timeline.clips.get(player.playhead.clip) is some(clip) {
    <Settings key={clip.id} clip={clip}/>
  } else {
    <p class="empty">"There are no clips yet. Add one under the stage."</p>
  }
}

view Settings(clip: Clip) {
  live kind = clip.step.kind()

  // Playing on would swap the fields for the next clip's while they were in use.
  <div class="stack settings kind-{@kind.name}" on.focusin={player.pause()}>
    <div>
      <h3><KindIcon kind={@kind}/>{@kind.verb}</h3>
      <p class="muted">{explanation(@kind)}</p>
    </div>
    <StepFields id={clip.id} step={clip.step}/>
    <LengthSlider clip={clip}/>
    <button class="small" on.click={editing.remove(clip.id)}>
      <Icon name={icons.trash}/>"Delete this clip"
    </button>
    <Figures steps_done={player.playhead.clip + 1} label="Figures after this clip"/>
  </div>
}

view LengthSlider(clip: Clip) {
  // These are all the ways to change the project, apart from retiming.
  claim never uses work.adjust
  claim never uses work.open
  claim never uses work.go_back
  claim never uses work.go_forward

  <label>
    <span>"Length: {seconds(clip.length)}"</span>
    <input
      type="range"
      aria-label="Length"
      min={shortest}
      max={longest}
      step="100"
      value={Int(clip.length)}
      on.input={editing.retime(clip.id, length_near(F64(value)))}
      on.change={work.settle()}
    />
    <small>"This sets the pace, and never changes a result."</small>
  </label>
}

view StepFields(id: Int, step: Step) {
  match step {
    :remove_blanks(columns) => <Columns
      chosen={columns}
      if_none="With none chosen, a blank in any column counts."
      on.choose={editing.set_step(id, :remove_blanks(value))}
    />
    :merge_duplicates(columns, keep) => <MergeFields id={id} columns={columns} keep={keep}/>
    :group(columns) => <Columns
      chosen={columns}
      if_none="With none chosen, all the dots are one group."
      on.choose={editing.set_step(id, :group(value))}
    />
    :remove_matching(condition) => <ConditionFields id={id} condition={condition}/>
    :average(column) => <Column chosen={column} on.choose={editing.set_step(id, :average(value))}/>
  }
}

view Columns(chosen: [Text], if_none: Str, on.choose: List<Text>) {
  var typed = ""
  live offered = work.sheet.names().filter(name => text_search.contains(name, @typed))

  <div class="field">
    <label for="columns">"Columns to use"</label>
    <MultiSelect
      id="columns"
      chosen={chosen.map(option_for)}
      options={@offered.map(option_for)}
      no_options="No other column has that name."
      on.search={@typed = value}
      on.change={on.choose(value.map(option => option.value))}
    />
    <small class="muted">{if_none}</small>
  </div>
}

fn option_for(name: Text) -> Option { Option { value: name, label: name } }

view Column(chosen: Text, on.choose: Text) {
  <label>
    "Column"
    <select value={chosen} on.change={on.choose(value)}>
      for name in work.sheet.names() { <option value={name}>{name}</option> }
    </select>
  </label>
}

view MergeFields(id: Int, columns: [Text], keep: Keep) {
  live chosen_name = if keep is :best(extreme, _) { extreme.name } else { "first" }

  fn set_keep(chosen: Keep) { editing.set_step(id, :merge_duplicates(columns, chosen)) }

  fn choose_copy(name: Str) {
    extreme = Extreme.from_name(name) else return set_keep(:first)
    set_keep(:best(extreme, keep.column() else suggested_decider(work.sheet, columns)))
  }

  <Columns
    chosen={columns}
    if_none="With none chosen, whole rows have to match."
    on.choose={editing.set_step(id, :merge_duplicates(value, keep))}
  />
  <div class="pair">
    <label>
      "Copy to keep"
      <select value={@chosen_name} on.change={choose_copy(value)}>
        <option value="first">"First"</option>
        for extreme in Extreme.all { <option value={extreme.name}>{extreme.label}</option> }
      </select>
    </label>
    if keep is :best(extreme, column) {
      <Column chosen={column} on.choose={set_keep(:best(extreme, value))}/>
    }
  </div>
  if keep != :first {
    <small class="muted">
      "Numbers go by value, and beat words. Dates must be written like 2026-03-09 for Highest to find the latest."
    </small>
  }
}

view ConditionFields(id: Int, condition: Condition) {
  live notation = work.sheet.notation_of(condition.column)

  <Column
    chosen={condition.column}
    on.choose={editing.set_step(id, :remove_matching(Condition { ..condition, column: value }))}
  />
  <div class="pair">
    <select
      aria-label="Comparison"
      value={condition.comparison}
      on.change={editing.set_step(id, :remove_matching(Condition {
        ..condition,
        comparison: value,
      }))}
    >
      for comparison in Comparison.all {
        <option value={comparison.name}>{comparison.words}</option>
      }
    </select>
    <input
      aria-label="Value"
      value={condition.value}
      on.input={editing.type_step(id, :remove_matching(Condition { ..condition, value }))}
    />
  </div>
  if not condition.is_complete(@notation) {
    <small class="warning" role="status">
      "Nothing is removed until you give a {if condition.comparison is :above | :below { "number" } else { "value" }}."
    </small>
  } else if condition.number(@notation) is some(number)
      and condition.number(:point) is some(other)
      and other != number {
    <small class="muted" role="status">
      "This column has decimal commas, so that's read as {number.without_exponent()}."
    </small>
  }
}
