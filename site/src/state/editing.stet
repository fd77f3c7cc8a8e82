// What a person can do to the clips, with all that it means for the playhead and the rest of the
// page.
import ../rules/timeline { Length }
import ./player
import ./work

pub fn choose(index: Size) { player.seek(work.timeline.start_of(index + 1)) }

pub fn move(from: Size, to: Size) {
  player.pause()
  work.commit(timeline => timeline.move(from, to))
}

// A drag calls this many times, and then `work.settle`.
pub fn retime(id: Int, length: Length) { work.adjust(timeline => timeline.retime(id, length)) }

pub fn undo() { work.go_back() }

pub fn redo() { work.go_forward() }
