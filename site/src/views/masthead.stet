// The page's title, the ways to open another table, and the way to send this one.
import icons { Icon }
import uploads
import widgets/menus
import widgets/toasts
import ../picture/caption { headline }
import ../rules/parcel { Parcel, Refusal, max_file_bytes }
import ../rules/project { Work }
import ../rules/samples { Sample }
import ../state/editing
import ../state/work
import ./help
import ./paste
import ./sending

pub view Masthead() {
  <header class="masthead">
    <hgroup>
      <p>"Rows as Moving Dots · {work.source.title()}"</p>
      <h1>{headline(work.story)}</h1>
    </hgroup>
    <div class="row toolbar">
      <Examples/>
      <uploads.FileButton
        class="ghost"
        multiple={false}
        on.files={if value.first() is some(file) { open_parcel(file) }}
      >
        <Icon name={icons.folder_open}/>"Open a story"
      </uploads.FileButton>
      <button on.click={paste.open()}><Icon name={icons.clipboard_paste}/>"Paste a table"</button>
      <button on.click={sending.open()}><Icon name={icons.send}/>"Send the story"</button>
      <button class="ghost icon" aria-label="Help" data-tip="Help" on.click={help.open()}>
        <Icon name={icons.circle_question_mark}/>
      </button>
    </div>
    if work.is_received_unsaved {
      <div class="alert warning" role="alert">
        "This browser has no room to save the received story, so a reload will lose it."
      </div>
    }
  </header>
}

view Examples() {
  live received_title = work.project.received_work()?.source.title()

  // While it's open, one's own table is only listed if there's a parcel to list beside it.
  live offers_own = if work.project.current.is_own() {
    @received_title is not none
  } else {
    work.project.own_work() is not none
  }

  <menus.Menu class="ghost">
    view label() { "Examples"<Icon name={icons.chevron_down}/> }
    for sample in Sample.all {
      <menus.MenuItem on.click={editing.switch_to(Work.of_sample(sample))}>
        {sample.title}
      </menus.MenuItem>
    }
    if @offers_own {
      <menus.MenuItem on.click={if work.project.own_work() is some(own) { editing.switch_to(own) }}>
        "Your table"
      </menus.MenuItem>
    }
    if @received_title is some(title) {
      <menus.MenuItem
        class="story-item"
        on.click={if work.project.received_work() is some(received) { editing.switch_to(received) }}
      >
        <span>{title}</span><Icon name={icons.mail_open}/>
      </menus.MenuItem>
    }
  </menus.Menu>
}

action open_parcel(file: File) {
  restart if running

  if Files.size(file) > max_file_bytes { return refuse(Refusal.large_file.message()) }
  bytes = await Files.read_bytes(file) else return refuse("That file couldn't be read.")
  parcel = Parcel.read(bytes) catch refusal { return refuse(refusal.message()) }
  editing.switch_to(Work.of_parcel(parcel))
}

fn refuse(reason: Str) { toasts.show(reason, kind: :error, duration: 15s) }
