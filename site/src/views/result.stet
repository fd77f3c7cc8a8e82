// The final figures, and how the table came down to them.
import icons { Icon }
import widgets/toasts
import ../picture/caption { in_words }
import ../picture/wording { counted }
import ../state/showing
import ../state/work
import ./figures { Figures }
import ./received { changed_notice }

pub view Result() {
  <div class="stack result">
    <p class="muted">
      "Does the order matter? Press "
      <strong>"Swap"</strong>
      " between two clips, to see which rows and figures change."
    </p>
    if work.story.figures_at(work.story.ending()).is_empty() {
      <p>
        "No bars are left at the end. An Average clip makes one for each group that has numbers."
      </p>
    }
    <Figures steps_done={work.story.steps.size} label="Final figures"/>
    <Funnel/>
    <button class="small" on.click={copy_story()}>
      <Icon name={icons.clipboard_copy}/>"Copy the story as text"
    </button>
  </div>
}

action copy_story() {
  skip if running

  story = in_words(showing.film)
  text = if work.has_changed_since_sent { "{changed_notice}\n{story}" } else { story }
  if await Clipboard.write(text) {
    toasts.show("The captions and figures are copied.", kind: :success)
  } else {
    toasts.show("This browser wouldn't copy the text.", kind: :error)
  }
}

// How many dots are left after each clip.
view Funnel() {
  <ol class="funnel" aria-label="Dots left after each clip">
    for index, step in work.story.steps key index {
      dots = work.story.stages[index + 1].ledger.visible_dots().size
      <li
        class="kind-{step.kind().name}"
        style.--share="{F64(dots) * 100.0 / F64(work.story.row_count)}%"
      >
        <span>{step.title()}</span>
        <strong>{counted(dots, "dot")}</strong>
      </li>
    }
  </ol>
}
