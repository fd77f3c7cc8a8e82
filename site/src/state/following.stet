// The row that's being followed. It stays the same row however the clips are rearranged.
import ./panel
import ./player
import ./spotlight
import ./work

var wanted: Size? = none

pub live row = if @wanted is some(found) and found < work.story.row_count {
  some(found)
} else {
  none
}

pub fn follow(chosen: Size?) { @wanted = chosen }

// A row is followed, and an average has its rows lit.
pub fn pick(dot: Size) {
  if dot >= work.story.row_count { return spotlight.toggle_bar(dot, player.playhead.clip + 1) }

  @wanted = dot
  panel.open(:row)
}
