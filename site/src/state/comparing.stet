// The comparison with the order that the clips were in before they were last rearranged.
import ../rules/comparison { Difference }
import ../rules/story { Story }
import ./work

// Only the order is kept. Both orders use the clips' present settings, so any difference that's
// shown is due to the order alone.
var earlier_order: List<Int>? = none

pub live earlier_steps = work.timeline.steps_in(@earlier_order else [])

pub live difference =
  @earlier_steps.map(steps => Difference.between(Story(work.sheet, steps), work.story))

pub fn start(order: [Int]) { @earlier_order = order.list() }

pub fn stop() { @earlier_order = none }
