// One row's cells, and what each clip does with it.
import ../rules/dot { row_name }
import ../rules/journey { journey_of, whereabouts }
import ../state/comparing
import ../state/following
import ../state/player
import ../state/showing
import ../state/work

pub view RowStory() {
  <div class="stack story">
    <Chooser/>
    if following.row is some(row) {
      <Cells row={row}/>
      <Legs row={row}/>
    } else {
      <p class="muted">
        "Click any dot to follow its row through every clip. Click a bar to light the rows that are in it."
      </p>
    }
  </div>
}

view Chooser() {
  var typed = ""
  var is_refused = false

  fn submit() {
    number = @typed.trim().replace(",", "").to_int() else 0
    @is_refused = not 1 <= number <= work.story.row_count
    if @is_refused { return }
    following.follow(number - 1)
    @typed = ""
  }

  <form on.submit={submit()}>
    <input
      aria-label="Row number"
      placeholder="Row number"
      inputmode="numeric"
      value={edit @typed}
    />
    <button>"Follow"</button>
    if following.row is not none {
      <button type="button" class="ghost" on.click={following.follow(none)}>"Let go"</button>
    }
  </form>
  if @is_refused {
    <small class="danger" role="alert">
      "The rows go from 1 to {work.story.row_count.with_commas()}."
    </small>
  }
}

view Cells(row: Size) {
  cells = work.sheet.rows.get(row) else return

  <div>
    <h3>{row_name(row)}</h3>
    <p class="now">"At the playhead: {whereabouts(work.story, showing.frame.ledger, row)}"</p>
  </div>
  <dl>
    for position, name in work.sheet.names() key name {
      <div><dt>{name}</dt><dd>{cells[position].label()}</dd></div>
    }
  </dl>
}

view Legs(row: Size) {
  live legs = journey_of(work.story, row)

  <ol class="legs">
    for leg in @legs key leg.step {
      step = work.story.steps[leg.step]
      <li class="kind-{step.kind().name}" class.uneventful={leg.event == :passed}>
        <button
          class="plain"
          aria-current={player.playhead.clip == leg.step}
          on.click={player.seek(work.timeline.start_of(leg.step + 1))}
        >
          <small>{step.title()}</small>
          <span>{leg.words(work.story, row)}</span>
        </button>
      </li>
    }
  </ol>
  if comparing.difference is some(difference) and difference.rows.has(row) {
    <p class="earlier">"Before the swap: {difference.before[row].words}"</p>
  }
}
