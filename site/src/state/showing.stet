// What the stage shows now.
import ../picture/caption { caption_of }
import ../picture/film { Film }
import ../picture/hues { Hues }
import ./player
import ./screen
import ./work

pub live film = Film(work.story, screen.stage_width, screen.stage_height)
pub live hues = Hues(work.sheet, work.story)

// The dots, the counts and the caption all come from this one frame.
pub live frame = @film.frame_at(player.playhead)
pub live caption = caption_of(@film, @frame, player.playhead)
