// An animation timeline that shows a table's rows being dropped, merged, grouped and averaged.
import widgets/tooltips
import ./picture/caption { headline }
import ./state/work
import ./views/clip_tools { ClipTools }
import ./views/side_panel { SidePanel }
import ./views/stage { Stage }
import ./views/track { Track }
import ./views/transport { Transport }

view Page() {
  <main class="page">
    <header class="masthead">
      <hgroup>
        <p>"Rows as Moving Dots · {work.source.title()}"</p>
        <h1>{headline(work.story)}</h1>
      </hgroup>
    </header>
    <Stage/>
    <SidePanel/>
    <section class="timeline" aria-label="Timeline">
      <header>
        <Transport/>
        <ClipTools/>
      </header>
      <Track/>
    </section>
    <tooltips.Tooltips/>
  </main>
}
