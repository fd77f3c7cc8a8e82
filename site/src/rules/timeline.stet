// The clips, in order, and how a time is turned into a place among them. Times are in milliseconds.
import json { Json }
import ./step { Step }

pub const shortest = 2000
pub const longest = 15_000
pub const max_clips = 10

pub type Length = Int where shortest <= it <= longest

// The nearest length that a clip can have, in tenths of a second.
pub fn length_near(time: F64) -> Length {
  (time / 100.0).round().to_int_clamped(shortest / 100, longest / 100) * 100
}

pub data Clip { key id: Int, step: Step, length: Length }
pub Clip is Json

pub type Timeline { pub readonly clips: List<Clip> }
  claim @clips.size <= max_clips
  // allow(slow-guard): there are at most ten clips.
  claim every later in 0..@clips.size {
    every earlier in 0..later { @clips[earlier].id != @clips[later].id }
  }

pub Timeline is Json

const usual_length = 5000

pub fn Timeline.new(steps: [Step]) -> Timeline {
  require steps.size <= max_clips
  claim result.steps() == steps

  Timeline {
    clips: List.filled_by(steps.size, id => Clip { id, step: steps[id], length: usual_length }),
  }
}

// This is all of a timeline that a result is worked out from.
pub fn Timeline.steps(self) -> List<Step> { @clips.map(clip => clip.step) }

pub fn Timeline.can_run_on(self, columns: [Text]) -> Bool {
  @steps().all(step => step.columns().all(name => columns.has(name)))
}

pub fn Timeline.ids(self) -> List<Int> { @clips.map(clip => clip.id) }

pub fn Timeline.index_of(self, id: Int) -> Size? { @clips.find_where(clip => clip.id == id) }

// The steps as they'd be in another order of the same clips. It's none if `ids` is no such order.
pub fn Timeline.steps_in(self, ids: [Int]) -> List<Step>? {
  claim if result is some(steps) {
    steps.size == ids.size and every index, id in ids {
      any clip in @clips { clip.id == id and clip.step == steps[index] }
    }
  }

  if ids == @ids() or ids.sorted() != @ids().sorted() { return none }
  var steps = List<Step>()
  for id in ids { steps.push(@clips[try @index_of(id)].step) }
  steps
}

pub fn Timeline.is_full(self) -> Bool { @clips.size == max_clips }

pub fn Timeline.retime(edit self, id: Int, length: Length) {
  claim @steps() == old @steps() and @ids() == old @ids()
  claim every index, clip in @clips {
    clip.length == if clip.id == id { length } else { old @clips[index].length }
  }

  index = @index_of(id) else return
  @clips[index].length = length
}

pub fn Timeline.set_step(edit self, id: Int, step: Step) {
  claim @ids() == old @ids()
  claim every index, clip in @clips {
    clip.length == old @clips[index].length
      and clip.step == if clip.id == id { step } else { old @clips[index].step }
  }

  index = @index_of(id) else return
  @clips[index].step = step
}

// Moves one clip, and leaves the others in order.
pub fn Timeline.move(edit self, from: Size, to: Size) {
  require from < @clips.size and to < @clips.size
  claim is_permutation(@clips, old @clips) and @clips[to] == old @clips[from]
  claim @clips.without(to) == (old @clips).without(from)

  clip = @clips.remove(from)
  @clips.insert(to, clip)
}

// Returns the new clip's id, or none if there's no room for it.
pub fn Timeline.insert(edit self, index: Size, step: Step) -> Int? {
  require index <= @clips.size

  if @is_full() { return none }
  var id = 0
  while @index_of(id) is not none { id += 1 }
  @clips.insert(index, Clip { id, step, length: usual_length })
  id
}

pub fn Timeline.remove(edit self, id: Int) {
  index = @index_of(id) else return
  _ = @clips.remove(index)
}

// A clip's progress is counted in parts this fine, so that every millisecond has its own.
pub const whole = 1_000_000

pub type Progress = Int where 0 <= it <= whole

// A place in the story. It has no time in it, so retiming a clip doesn't move it.
pub data Playhead { clip: Size = 0, progress: Progress = 0 }

pub fn Timeline.start_of(self, index: Size) -> Int {
  @clips.first_items(index).sum(clip => clip.length)
}

pub fn Timeline.length(self) -> Int { @start_of(@clips.size) }

// The moment between two clips belongs to the first, which has just finished.
pub fn Timeline.playhead_at(self, time: Int) -> Playhead {
  claim result.clip < max(@clips.size, 1)

  // However long the clips last, each is complete at its end.
  claim every index in 0..@clips.size {
    if time == @start_of(index + 1) { result == Playhead { clip: index, progress: whole } }
  }

  var left = max(time, 0)
  for index, clip in @clips {
    if left <= clip.length {
      return Playhead { clip: index, progress: (left * whole).ceil_div(clip.length) }
    }

    left -= clip.length
  }

  @end()
}

pub fn Timeline.end(self) -> Playhead {
  if @clips.is_empty() { Playhead {} } else { Playhead { clip: @clips.size - 1, progress: whole } }
}

// The nearest place that this timeline has, for a playhead whose clip may have been removed.
pub fn Timeline.nearest(self, playhead: Playhead) -> Playhead {
  if playhead.clip < @clips.size { playhead } else { @end() }
}

pub fn Timeline.time_of(self, playhead: Playhead) -> Int {
  clip = @clips.get(playhead.clip) else return @length()
  @start_of(playhead.clip) + playhead.progress * clip.length / whole
}
