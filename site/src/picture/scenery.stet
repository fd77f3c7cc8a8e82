// What's drawn around the dots: the groups' labels, the axis and the bars.
import ../rules/comparison { FigurePair }
import ../rules/timeline { Playhead }
import ./film { Film }
import ./frame { Frame }
import ./geometry { Box, mix }
import ./labels { Style, note_on }
import ./scale { Contrast, Scale, figure_text, tick_text }
import ./scene { rise, span }

pub data Lane { box: Box, note: Text, style: Style }
pub data Tick { y: F64, label: Text }

// `figure` is blank until the bar has risen.
pub data Bar {
  key dot: Size,
  box: Box,
  is_negative: Bool,
  opacity: F64,
  figure: Text,
  was: Was? = none,
}

// What a bar's figure was before a swap. It has no `y` if that's off the scale.
pub data Was { y: F64?, figure: Text }

pub data Scenery {
  lanes: List<Lane> = [],
  ticks: List<Tick> = [],
  axis_opacity: F64 = 1.0,
  bars: List<Bar> = [],
}

// In less room than this, a bar's figure would run into its neighbors.
const narrowest_figure = 24.0

pub fn scenery_of(
  film: Film,
  frame: Frame,
  playhead: Playhead,
  pairs: [FigurePair] = [],
) -> Scenery {
  if not film.has_begun(playhead) { return Scenery {} }
  lanes = lanes_of(film, frame, playhead)
  (scale, axis_opacity) = axis_at(film, playhead) else return Scenery { lanes }
  ticks =
    scale.ticks().map(value => Tick { y: scale.y_of(value, film.plot), label: tick_text(value) })
  var bars = frame.dots.filter_map(dot => bar_of(film, dot, playhead, scale))
  for edit bar in bars {
    if not bar.figure.is_empty() { bar.compare(film, pairs, scale) }
  }

  Scenery { lanes, ticks, axis_opacity, bars }
}

// Only the bars that are there at the end are compared.
fn Bar.compare(edit self, film: Film, pairs: [FigurePair], scale: Scale) {
  if film.story.ending().ledger.fates[@dot] != :visible { return }
  pair = pairs.first_where(it => it.has_changed() and it.after == film.story.dots[@dot].figure)
    else return
  (some(from), some(to)) = (pair.before?.value, pair.after?.value) else return
  contrast = Contrast.between(from, to)
  y = if scale.low <= from <= scale.high { some(scale.y_of(from, film.plot)) } else { none }
  @figure = contrast.now
  @was = Was { y, figure: contrast.before }
}

// Returns the scale, and how far it has faded in.
fn axis_at(film: Film, playhead: Playhead) -> (Scale, F64)? {
  last = try film.layouts[playhead.clip + 1].scale
  spread = film.scenes[playhead.clip].spread else return (last, 1.0)
  spreading = spread.span.amount(playhead.progress)
  widest = spread.scale.toward(last, rise.amount(playhead.progress))
  if film.layouts[playhead.clip].scale is some(first) {
    (first.toward(widest, spreading), 1.0)
  } else {
    (widest, spreading)
  }
}

fn lanes_of(film: Film, frame: Frame, playhead: Playhead) -> List<Lane> {
  boxes = film.layouts[playhead.clip + 1].lanes

  // A grouping's lanes fill up as dots land. In any other step they empty as dots go.
  is_grouping = film.story.steps[playhead.clip] is :group(_)
  (before, after) = (film.story.stages[playhead.clip], film.story.stages[playhead.clip + 1])
  film.labels[playhead.clip + 1].map(label => {
    index = label.lane
    group = after.groups[index]
    present = if is_grouping {
      group.dots.filter(dot => film.has_landed(dot, playhead))
    } else {
      before.groups[index].dots.filter(dot => frame.ledger.fates[dot] == :visible)
    }

    shown = if present.is_empty() and not is_grouping { group.dots } else { present }
    note = note_on(film.story, shown)
    Lane { box: boxes[index], note, style: label.style_over(note, boxes[index]) }
  })
}

// A bar follows its dot from lane to lane, but stays behind and fades if the dot leaves or merges.
fn bar_of(film: Film, dot: Size, playhead: Playhead, scale: Scale) -> Bar? {
  figure = try film.story.dots[dot].figure
  (step, progress) = (playhead.clip, playhead.progress)
  route = film.scenes[step].routes[dot]
  is_new = dot >= film.story.stages[step].ledger.fates.size
  is_staying = film.story.changes[step].moves[dot] == :stay

  flown = route.flight.amount(progress)
  x = if is_staying { film.pose_of(dot, playhead).at.x } else { route.from.at.x }
  (first, last) = (film.layouts[step].bar_width, film.layouts[step + 1].bar_width)
  width = if is_new { last } else if is_staying { mix(first, last, flown) } else { first }
  growth = if is_new { flown } else { 1.0 }
  (base, tip) = (scale.y_of(0.0, film.plot), scale.y_of(figure.value * growth, film.plot))

  going = if route.stop is none { flown } else { span(0.02, 0.2).amount(progress) }
  Bar {
    dot,
    box: Box { left: x - width / 2.0, top: min(base, tip), width, height: (base - tip).abs() },
    is_negative: figure.value < 0.0,
    opacity: if is_staying { 1.0 } else { 1.0 - going },
    figure: if growth == 1.0 and width >= narrowest_figure {
      figure_text(figure.value)
    } else {
      ""
    },
  }
}
