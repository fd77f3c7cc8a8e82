// How the groups' names are fitted under their lanes. Heights are measured down from the plot.
import unicode/wrapping
import ../rules/story { Story }
import ./geometry { Box }
import ./layout { Layout }
import ./measuring { fits_roughly, shortened, size_to_fit, text_width }
import ./wording { counted }

pub type Style =
  // These two are the plain styles. A large name is on one line, over its note.
  | large(name: Text)
  // A small one has no note, so a name of two parts can have both lines.
  | small(first: Text, second: Text)
  | stacked(lines: List<Text>, note_y: F64)
  // The text ends under the middle of its lane, at `y`.
  | slanted(text: Text, degrees: F64, y: F64, note_y: F64?)

pub data Label { lane: Size, style: Style }

// The sizes of type, as in picture.css.
const large_type = 13.0
const small_type = 10.0
const fitted_type = 11.0
const note_type = 12.0

pub const first_line = 19.0
pub const line_height = 14.0
const most_lines = 3
const gap = 4.0

// A name is cut to the first length if it has to be, and to the second in any case.
const usual_length = 30
const greatest_length = 120

const narrowest_plain = 24.0

// A rough width is for the usual type, and a lane holds this many times as much of the small one.
const small_type_gain = 1.2

// The stage has this much room to the right of the last lane.
const overhang = 12.0

pub fn note_on(story: Story, dots: [Size]) -> Text {
  match dots.filter_map(dot => story.dots[dot].figure) {
    [] => counted(dots.size, "dot")
    [figure] => counted(figure.count, "value")
    else => counted(dots.size, "average")
  }
}

// It's none if the lane has no room for the note.
pub fn note_size(note: Str, lane: Box) -> F64? { size_to_fit(note, lane.width, note_type) }

fn has_room_for(note: Str, lane: Box) -> Bool { note_size(note, lane) is not none }

// A note counts the dots as they land, so it may outgrow its lane in the middle of a clip. A large
// name is small for as long as its note doesn't fit.
pub fn Label.style_over(self, note: Str, lane: Box) -> Style {
  if @style is :large(name) { plain_style(name, has_room_for(note, lane)) } else { @style }
}

fn plain_style(name: Str, is_large: Bool) -> Style {
  if is_large { return :large(name) }
  (first, rest) = name.cut_text(" · ")
  :small(first, rest else "")
}

// Returns the labels for each of the story's stages.
pub fn labels_of(story: Story, layouts: [Layout]) -> List<List<Label>> {
  List.filled_by(layouts.size, index => {
    (lanes, groups) = (layouts[index].lanes, story.stages[index].groups)
    if lanes.is_empty() { return [] }
    has_note = groups.map(group => has_room_for(note_on(story, group.dots), lanes[0]))
    fit(groups.map(group => group.label), has_note, lanes)
  })
}

// The lanes are equally wide. Of the styles that name the most of them, this takes the plainest.
fn fit(names: [Text], has_note: [Bool], lanes: [Box]) -> List<Label> {
  if as_plain(names, has_note, lanes) is some(labels) { return labels }

  upright_stride = (line_height / lanes[0].width).ceil().to_int_clamped(1)
  for stride in 1..=upright_stride {
    if as_stacked(names, lanes, stride) is some(labels) { return labels }
  }

  as_slanted(names, has_note.has(true), lanes, upright_stride)
}

// The names are all large if they fit that way, and otherwise those that have no note are small.
fn as_plain(names: [Text], has_note: [Bool], lanes: [Box]) -> List<Label>? {
  if lanes[0].width < narrowest_plain { return none }
  plain_labels(names, List.filled(names.size, true), lanes)
    else plain_labels(names, has_note, lanes)
}

// A name may run over its lane, as long as its neighbors leave it the room.
fn plain_labels(names: [Text], is_large: [Bool], lanes: [Box]) -> List<Label>? {
  var labels = List<Label>(), taken = 0.0
  for lane, name in names {
    style = plain_style(name, is_large[lane])
    box = lanes[lane].narrowed_to(try plain_width(style, lanes[lane].width))
    if box.left < taken { return none }
    taken = box.right()
    labels.push(Label { lane, style })
  }

  if taken <= right_edge(lanes) { labels } else { none }
}

// It's none if the name has too many characters for a lane of this width.
fn plain_width(style: Style, room: F64) -> F64? {
  match style {
    :large(name) if fits_roughly(name, room) => text_width(name, large_type)
    :small(first, second)
        if [first, second].all(part => fits_roughly(part, room * small_type_gain)) => {
      // The second line is level with its neighbors' notes, so it has to keep to its own lane.
      if text_width(second, small_type) > room { return none }
      max(text_width(first, small_type), text_width(second, small_type))
    }
    else => none
  }
}

fn as_stacked(names: [Text], lanes: [Box], stride: Int) -> List<Label>? {
  var stacks = List<List<Text>>()
  for lane in 0..names.size by stride {
    middle = lanes[lane].center_x()
    room = min(lanes[lane].width * F64(stride), 2.0 * min(middle, right_edge(lanes) - middle)) - gap
    stacks.push(
      try (lines_of(shortened(names[lane], greatest_length, :grapheme), room)
        else lines_of(shortened(names[lane], usual_length, :grapheme), room))
    )
  }

  note_y = first_line + line_height * F64(stacks.map(lines => lines.size).max() else 0) + 2.0
  List.filled_by(stacks.size, at => Label {
    lane: at * stride,
    style: :stacked(stacks[at], note_y),
  })
}

fn lines_of(name: Str, room: F64) -> List<Text>? {
  lines = wrapping.at_spaces(name, room, fitted_width)
  if lines.size > most_lines or lines.any(line => fitted_width(line) > room) { return none }
  lines
}

// The slant is the gentlest at which the names clear each other and the stage's left edge.
fn as_slanted(names: [Text], has_notes: Bool, lanes: [Box], stride: Int) -> List<Label> {
  named = List.filled_by(
    names.size.ceil_div(stride),
    at => (at * stride, shortened(names[at * stride], usual_length, :grapheme)),
  )
  degrees = [45.0, 60.0, 75.0].first_where(tried => {
    turn = tried.to_radians()
    lanes[0].width * F64(stride) * turn.sin() >= line_height and named.all(((lane, text)) => {
      fitted_width(text) * turn.cos() + line_height / 2.0 <= lanes[lane].center_x()
    })
  }) else 90.0

  (y, note_y) = if has_notes { (29.0, some(first_line)) } else { (13.0, none) }
  named.map(((lane, text)) => Label { lane, style: :slanted(text, degrees, y, note_y) })
}

// How far down the label reaches. A plain one fits in the room that's always kept.
pub fn Label.depth(self) -> F64 {
  match @style {
    :large(_) | :small(_, _) => 0.0
    :stacked(_, note_y) => note_y + gap
    :slanted(text, degrees, y, _) =>
      y + fitted_width(text) * degrees.to_radians().sin() + line_height / 2.0
  }
}

// This leaves some room for a wider font than the one that `text_width` knows.
fn fitted_width(text: Str) -> F64 { text_width(text, fitted_type) * 1.08 }

fn right_edge(lanes: [Box]) -> F64 { lanes[lanes.size - 1].right() + overhang }
