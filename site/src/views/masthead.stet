// The page's title, and the ways to open another table.
import icons { Icon }
import widgets/menus
import ../picture/caption { headline }
import ../rules/samples { Sample }
import ../state/editing
import ../state/work
import ./help
import ./paste

pub view Masthead() {
  <header class="masthead">
    <hgroup>
      <p>"Rows as Moving Dots · {work.source.title()}"</p>
      <h1>{headline(work.story)}</h1>
    </hgroup>
    <div class="row toolbar">
      <menus.Menu class="ghost">
        view label() { "Examples"<Icon name={icons.chevron_down}/> }
        for sample in Sample.all {
          <menus.MenuItem on.click={editing.open(work.project.with_sample(sample))}>
            {sample.title}
          </menus.MenuItem>
        }
        if work.project.set_aside is not none {
          <menus.MenuItem on.click={if work.project.own_work() is some(own) { editing.open(own) }}>
            "Your table"
          </menus.MenuItem>
        }
      </menus.Menu>
      <button on.click={paste.open()}><Icon name={icons.clipboard_paste}/>"Paste a table"</button>
      <button class="ghost icon" aria-label="Help" data-tip="Help" on.click={help.open()}>
        <Icon name={icons.circle_question_mark}/>
      </button>
    </div>
  </header>
}
