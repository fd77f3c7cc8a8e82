// The page's title, the ways to open another table, and the way to send this one.
import icons { Icon }
import uploads
import widgets/menus
import widgets/toasts
import ../picture/caption { headline }
import ../rules/parcel { Parcel, Refusal, max_file_bytes }
import ../rules/project { KeptStory }
import ../rules/samples { Sample }
import ../state/editing
import ../state/work
import ./help
import ./paste
import ./sending

pub view Masthead() {
  <header class="masthead">
    <hgroup>
      <p>"Rows as Moving Dots · {work.source.title()}"</p>
      <h1>{headline(work.story)}</h1>
    </hgroup>
    <div class="row toolbar">
      <Examples/>
      <uploads.FileButton
        class="ghost"
        multiple={false}
        on.files={if value.first() is some(file) { open_story(file) }}
      >
        <Icon name={icons.folder_open}/>"Open a story"
      </uploads.FileButton>
      <button on.click={paste.open()}><Icon name={icons.clipboard_paste}/>"Paste a table"</button>
      <button on.click={sending.open()}><Icon name={icons.send}/>"Send the story"</button>
      <button class="ghost icon" aria-label="Help" data-tip="Help" on.click={help.open()}>
        <Icon name={icons.circle_question_mark}/>
      </button>
    </div>
    if work.is_story_unsaved {
      <div class="alert warning" role="alert">
        "This browser has no room to save the received story, so a reload will lose it."
      </div>
    }
  </header>
}

view Examples() {
  live story_title = work.project.kept_story()?.parcel.title
  live offers_own = if work.source is :pasted(_) {
    @story_title is not none
  } else {
    work.project.set_aside is not none
  }

  <menus.Menu class="ghost">
    view label() { "Examples"<Icon name={icons.chevron_down}/> }
    for sample in Sample.all {
      <menus.MenuItem on.click={editing.open(work.project.with_sample(sample))}>
        {sample.title}
      </menus.MenuItem>
    }
    if @offers_own {
      <menus.MenuItem on.click={if work.project.own_work() is some(own) { editing.open(own) }}>
        "Your table"
      </menus.MenuItem>
    }
    if @story_title is some(title) {
      <menus.MenuItem
        class="story-item"
        on.click={
          if work.project.kept_story() is some(story) {
            editing.open(work.project.with_story(story))
          }
        }
      >
        <span>{title}</span><Icon name={icons.mail_open}/>
      </menus.MenuItem>
    }
  </menus.Menu>
}

action open_story(file: File) {
  restart if running

  if Files.size(file) > max_file_bytes { return refuse(Refusal.large_file.message()) }
  bytes = await Files.read_bytes(file) else return refuse("That file couldn't be read.")
  parcel = Parcel.read(bytes) catch refusal { return refuse(refusal.message()) }
  editing.open(work.project.with_story(KeptStory { timeline: parcel.timeline, parcel }))
}

fn refuse(reason: Str) { toasts.show(reason, kind: :error, duration: 15s) }
