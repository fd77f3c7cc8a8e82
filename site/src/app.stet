// An animation timeline that shows a table's rows being dropped, merged, grouped and averaged.
import widgets/toasts
import widgets/tooltips
import ./state/work
import ./views/clip_tools { ClipTools }
import ./views/help { HelpDialog }
import ./views/masthead { Masthead }
import ./views/paste { PasteDialog }
import ./views/received { Received }
import ./views/rows { Rows }
import ./views/sending { SendDialog }
import ./views/side_panel { SidePanel }
import ./views/stage { Stage }
import ./views/track { Track }
import ./views/transport { Transport }

view Page() {
  <main
    class="page"
    on.keydown={help.press(event)}
    on.paste={
      if event.in_text_field or event.text.is_blank() { return }

      // The dialog's box takes the focus as it opens, so the browser would paste there too.
      event.prevent_default()
      paste.open_with(event.text)
    }
  >
    <Masthead/>
    if work.received is some(parcel) { <Received parcel={parcel}/> }
    <Stage/>
    <SidePanel/>
    <section class="timeline" aria-label="Timeline">
      <header>
        <Transport/>
        <ClipTools/>
      </header>
      <Track/>
    </section>
    <Rows key={work.sheet.names().join("\n")}/>
    if paste.is_open { <PasteDialog/> }
    if sending.is_open { <SendDialog/> }
    if help.is_open { <HelpDialog/> }
    <toasts.ToastList/>
    <tooltips.Tooltips/>
  </main>
}
