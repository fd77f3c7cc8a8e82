// How much room the window has for the stage. These follow the layout in style.css.
import ./work

const widest_page = 1680
const page_margin = 16
const side_panel = 360
const narrowest_with_panel = 1000
const narrowest_with_track = 700

// The header, the caption and the timeline share the window's height with the stage.
const other_heights = 372

// So does a received story's notice, which is this high if its note is short.
const notice_height = 63

var size = Window.size()

task follow_window {
  loop {
    await Window.wait_for(["resize"])
    @size = Window.size()
  }
}

pub live is_narrow = @size.0 < narrowest_with_track
pub live page_width = F64(@size.0.clamp(300, widest_page) - 2 * page_margin)

pub live stage_width = @page_width
  - if @size.0 < narrowest_with_panel { 0.0 } else { F64(side_panel) }

pub live stage_height = if @is_narrow {
  290.0
} else {
  taken = other_heights + if work.received is none { 0 } else { notice_height }
  F64((@size.1 - taken).clamp(300, 720))
}
