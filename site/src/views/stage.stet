// The picture, with its caption and its counts.
import ../state/showing
import ../state/spotlight
import ../state/work
import ./picture { Picture }

pub view Stage() {
  <section id="stage" class="stage dark" aria-label="Stage">
    <header>
      <hgroup class="caption">
        <h2>{showing.caption.title}</h2>
        <p>{showing.caption.text}</p>
      </hgroup>
      <Counts/>
    </header>
    <Picture/>
    <footer>
      <Legend/>
      <SpotlightNote/>
    </footer>
  </section>
}

view Counts() {
  live tally = showing.frame.tally

  <dl class="counts">
    <div><dt>"visible"</dt><dd>{@tally.visible.with_commas()}</dd></div>
    <div><dt>"merged"</dt><dd>{@tally.merged.with_commas()}</dd></div>
    <div><dt>"removed"</dt><dd>{@tally.removed.with_commas()}</dd></div>
    <div><dt>"rows in all"</dt><dd>{work.story.row_count.with_commas()}</dd></div>
  </dl>
}

view Legend() {
  <ul class="legend" aria-label="Colors">
    if not showing.hues.legend.is_empty() { <li class="muted">{showing.hues.column}</li> }
    for (hue, label) in showing.hues.legend key hue { <li class="swatch ink-{hue}">{label}</li> }
  </ul>
}

view SpotlightNote() {
  if not spotlight.rows.is_empty() {
    <p class="lit-note">
      <span>"Lit: {spotlight.description}"</span>
      <button class="link" on.click={spotlight.show(none)}>"Light all"</button>
    </p>
  }
}
