// What the stage shows now.
import ../picture/caption { shot_at }
import ../picture/film { Film }
import ../picture/glide { Glide }
import ../picture/hues { Hues }
import ../picture/scene { Pose }
import ./player
import ./screen
import ./work

pub live film = Film(work.story, screen.stage_width, screen.stage_height)
pub live hues = Hues(work.sheet, work.story)

// The dots, the counts and the caption all come from this one frame.
live shot = shot_at(@film, player.playhead)
pub live frame = @shot.frame
pub live caption = @shot.caption

const glide_time = 700.0

pub var glide = Glide {}

// These are where things are drawn at this moment, even in the middle of a glide.
pub fn pose_of_row(row: Size) -> Pose {
  @glide.pose_of(row, @film.pose_of_row(row, player.playhead))
}

pub fn poses() -> List<Pose> {
  List.filled_by(work.story.row_count, row => pose_of_row(row))
}

pub action glide_from(from: List<Pose>) {
  restart if running

  if Window.matches_media("(prefers-reduced-motion: reduce)") { return }
  @glide = Glide { from, amount: 0.0 }
  start = await Window.next_frame()
  while not @glide.is_over() {
    now = await Window.next_frame()
    @glide.amount = (now - start) / glide_time
  }
}

pub fn stop_gliding() {
  glide_from.stop()
  @glide = Glide {}
}
