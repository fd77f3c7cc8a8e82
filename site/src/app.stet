// An animation timeline that shows a table's rows being dropped, merged, grouped and averaged.
import widgets/tooltips
import ./picture/caption { headline }
import ./state/work
import ./views/stage { Stage }
import ./views/transport { Scrubber, Transport }

view Page() {
  <main class="page">
    <header class="masthead">
      <hgroup>
        <p>"Rows as Moving Dots · {work.source.title()}"</p>
        <h1>{headline(work.story)}</h1>
      </hgroup>
    </header>
    <Stage/>
    <section class="timeline" aria-label="Timeline">
      <Transport/>
      <Scrubber/>
    </section>
    <tooltips.Tooltips/>
  </main>
}
