// How one step is staged: which way each dot goes, and when. Dots set off in turn, in the order of
// the places that they're going to, so that they travel in streams and not in a swarm.
import ../rules/ledger { Change, Move }
import ../rules/story { Story }
import ../rules/timeline { Progress, whole }
import ./geometry { Box, Point, ease, mix }
import ./layout { Layout }
import ./scale { Scale }
import ./shelf { Shelf }

// A part of a clip.
pub data Span { start: Progress, end: Progress }

pub fn span(start: F64, end: F64) -> Span {
  Span {
    start: (start * F64(whole)).to_int_clamped(0, whole),
    end: (end * F64(whole)).to_int_clamped(0, whole),
  }
}

// How far through the span this is, from 0 to 1, with a gentle start and end.
pub fn Span.amount(self, progress: Int) -> F64 {
  if progress >= @end { return 1.0 }
  if progress <= @start { return 0.0 }
  ease(F64(progress - @start) / F64(@end - @start))
}

// The part of the span that's for one of `count` dots, which go one after another.
fn Span.turn(self, place: Int, count: Int, share: F64) -> Span {
  (first, length) = (F64(@start) / F64(whole), F64(@end - @start) / F64(whole))
  wait = if count > 1 { F64(place) / F64(count - 1) } else { 0.5 }
  start = first + length * (1.0 - share) * wait
  span(start, start + length * share)
}

pub data Pose { at: Point, radius: F64 }

pub data Route {
  from: Pose,
  to: Pose,
  // The dot lands at the end of its flight. Only then does it count as merged, removed or grouped.
  flight: Span = Span { start: 0, end: 0 },
  // On its way into an average, a dot first stops at the height of its own value.
  stop: Pose? = none,
  is_arched: Bool = false,
  // Until this moment the dot is faded, so that the eye goes to the ones that matter.
  stands_out_from: Progress = whole,
}

// An average's dots spread out on a scale that covers all their values. Once they have merged, the
// scale closes in on the averages, and the bars rise.
pub data Spread { span: Span, scale: Scale }
pub const rise = span(0.82, 0.96)

pub data Scene { routes: List<Route>, spread: Spread? = none }

pub fn Scene.pose_of(self, dot: Size, progress: Int) -> Pose {
  route = @routes[dot]
  start = if route.stop is some(stop) and @spread is some(spread) {
    route.from.toward(stop, spread.span.amount(progress), false)
  } else {
    route.from
  }

  start.toward(route.to, route.flight.amount(progress), route.is_arched)
}

pub fn Pose.toward(self, other: Pose, amount: F64, is_arched: Bool) -> Pose {
  at = if is_arched { @at.arch_to(other.at, amount) } else { @at.toward(other.at, amount) }
  Pose { at, radius: mix(@radius, other.radius, amount) }
}

// What a scene is staged on.
pub data Set { before: read Layout, after: read Layout, shelf: read Shelf, plot: Box }

fn pose_in(layout: Layout, dot: Size) -> Pose {
  Pose { at: layout.spots[dot], radius: layout.radius }
}

// The pause before this shows which dots are about to go, and the one after it shows the result.
const travel = span(0.16, 0.88)

pub fn Scene.new(story: Story, step: Size, set: Set) -> Scene {
  claim result.routes.size == story.changes[step].moves.size

  change = story.changes[step]
  var scene = Scene {
    routes: List.filled_by(change.moves.size, dot => {
      pose = pose_in(if dot < set.before.spots.size { set.before } else { set.after }, dot)
      Route { from: pose, to: pose }
    }),
  }

  match story.steps[step] {
    :remove_blanks(_) | :remove_matching(_) => scene.stage_exits(change, set, travel)
    :merge_duplicates(_, _) => scene.stage_mergers(change)
    :group(_) =>
      scene.stage_travel(story.stages[step + 1].groups.flat_map(it => it.dots.reversed()), set)
    :average(_) => scene.stage_averages(story, step, set)
  }

  scene
}

fn dots_that(change: Change, does: fn(Move) -> Bool) -> List<Size> {
  change.before.visible_dots().filter(dot => does(change.moves[dot]))
}

// A dot flies to where the first of its rows will lie.
fn Scene.stage_exits(edit self, change: Change, set: Set, during: Span) {
  for row in reverse 0..change.before.row_count {
    if change.before.host_of(row) is some(dot) and change.moves[dot] == :leave {
      @routes[dot].to = Pose { at: set.shelf.spots[row], radius: set.shelf.radius }
    }
  }

  @send_in_turn(dots_that(change, move => move == :leave), during, is_arched: true)
}

fn Scene.stage_mergers(edit self, change: Change) {
  for dot, move in change.moves {
    if move is :join(into) {
      @routes[dot].to = @routes[into].from
      @routes[into].stands_out_from = 0
    }
  }

  @send_in_turn(dots_that(change, move => move is :join(_)), travel, is_arched: true)
}

// One group leaves at a time.
fn Scene.stage_travel(edit self, dots: [Size], set: Set) {
  for dot in dots { @routes[dot].to = pose_in(set.after, dot) }

  @send_in_turn(dots, span(0.06, 0.92), is_arched: false)
  for dot in dots { @routes[dot].stands_out_from = @routes[dot].flight.start }
}

fn Scene.send_in_turn(edit self, dots: [Size], during: Span, is_arched: Bool = false) {
  share = if dots.size > 500 { 0.24 } else { 0.42 }
  for place, dot in dots {
    edit route = @routes[dot]
    route.flight = during.turn(place, dots.size, share)
    route.is_arched = is_arched
    route.stands_out_from = 0
  }
}

// First the dots with no number leave, then the rest spread out, and then they merge.
fn Scene.stage_averages(edit self, story: Story, step: Size, set: Set) {
  change = story.changes[step]
  @stage_exits(change, set, span(0.02, 0.22))

  members = dots_that(change, move => move is :join(_))
  values = story.values_at(step, members)
  scale = Scale.covering(values)
  @spread = Spread { span: span(if change.moves.has(:leave) { 0.22 } else { 0.06 }, 0.42), scale }

  for (average, figure) in story.figures_at(story.stages[step + 1]) {
    // An average grows from nothing, at the mean, while its dots spread out around it.
    to = pose_in(set.after, average)
    mean = Point { x: to.at.x, y: scale.y_of(figure.value, set.plot) }
    @routes[average] = Route {
      from: Pose { at: mean, radius: 0.0 },
      stop: Pose { ..to, at: mean },
      to,
      flight: rise,
      stands_out_from: 0,
    }
  }

  for place, dot in members {
    :join(average) = change.moves[dot] else continue
    mean = @routes[average].from.at
    radius = min(set.before.radius, if members.size > 200 { 2.5 } else { 12.0 })
    across = (scatter(dot) - 0.5) * set.after.bar_width
    edit route = @routes[dot]
    route.stop = Pose {
      at: Point { x: mean.x + across, y: scale.y_of(values[place], set.plot) },
      radius,
    }

    route.to = Pose { at: mean, radius: min(radius, set.after.radius) }
    route.flight = span(0.5, 0.8).turn(place, members.size, 0.55)
    route.stands_out_from = 0
  }
}

// Steps of the golden ratio cover 0 to 1 evenly, so dots of equal value seldom hide each other.
fn scatter(dot: Size) -> F64 { (F64(dot) * 0.618_033_988_75).floor_mod(1.0) }

// How far the dots that aren't involved have faded, from 0 to 1.
pub fn fading(progress: Progress) -> F64 {
  span(0.0, 0.07).amount(progress) - span(0.9, 0.98).amount(progress)
}
