// What a person can do to the clips, with all that it means for the playhead and the rest of the
// page.
import ../rules/project { Project, Work }
import ../rules/step { Kind, Step }
import ../rules/suggestions { suggested_step }
import ../rules/timeline { Length }
import ./comparing
import ./following
import ./panel
import ./player
import ./showing
import ./spotlight
import ./work

// Goes to the end of a clip, where its effect can be seen, and opens its settings.
pub fn choose(index: Size) {
  player.seek(work.timeline.start_of(index + 1))
  panel.open(:clip)
}

// The new clip goes after the one that the playhead is in.
pub fn add(kind: Kind) {
  index = min(player.playhead.clip + 1, work.timeline.clips.size)
  step = suggested_step(work.sheet, kind)
  rearrange(() => work.commit(timeline => _ = timeline.insert(index, step)))
  choose(index)
}

pub fn remove(id: Int) {
  rearrange(() => work.commit(timeline => timeline.remove(id)))
}

pub fn set_step(id: Int, step: Step) { work.commit(timeline => timeline.set_step(id, step)) }

// The picture follows each key, but Undo takes back a whole burst of typing.
pub action type_step(id: Int, step: Step) {
  restart if running

  work.adjust(timeline => timeline.set_step(id, step))
  await sleep(800ms)
  work.settle()
}

pub fn move(from: Size, to: Size) {
  rearrange(() => work.commit(timeline => timeline.move(from, to)))
}

// A drag calls this many times, and then `work.settle`.
pub fn retime(id: Int, length: Length) { work.retime(id, length) }

pub fn open(project: Project) {
  work.open(project)
  start_over()
}

// Opens an example, a parcel or something that was set aside.
pub fn switch_to(other: Work) { open(work.project.opening(other)) }

// The sender's figures are shown by themselves, and not beside those of the order that's given up.
pub fn restore_sent() {
  sent = work.received?.timeline else return
  rearrange(() => work.commit(timeline => timeline = sent))
  comparing.stop()
}

pub fn undo() { rearrange(() => work.go_back()) }

pub fn redo() { rearrange(() => work.go_forward()) }

// Makes a change. If that puts the same clips in another order, the page shows what it did.
fn rearrange(change: fn()) {
  player.pause()
  source = copy work.source
  mark = work.mark
  order = work.timeline.ids()
  poses = showing.poses()
  change()
  if work.source != source or work.mark != mark { return start_over() }

  showing.glide_from(poses)
  if work.timeline.steps_in(order) is not none {
    comparing.start(order)
    spotlight.show(:changes)
    panel.open(:result)
  } else if work.timeline.ids() != order {
    comparing.stop()
  }
}

// Nothing that was picked out in one table means anything in another.
fn start_over() {
  comparing.stop()
  spotlight.show(none)
  following.follow(none)
  panel.open(:result)
  player.seek(0)
  showing.stop_gliding()
}
