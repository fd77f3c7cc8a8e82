// How the groups' names are fitted under their lanes. Heights are measured down from the plot.
import unicode
import unicode/wrapping
import ../rules/story { Story }
import ./geometry { Box }
import ./layout { Layout }
import ./wording { counted, shortened, size_to_fit, text_width }

pub type Style =
  // On one line over its note, or in small type if the note or `may_be_large` rules that out.
  | plain(may_be_large: Bool)
  | stacked(lines: List<Text>, note_y: F64)
  // The text ends under the middle of its lane, at `y`.
  | slanted(text: Text, degrees: F64, y: F64, note_y: F64?)

pub data Label { lane: Size, style: Style }

// The sizes of type, as in picture.css.
const large_type = 13.0
const small_type = 10.0
const fitted_type = 11.0
const note_type = 12.0

pub const first_line = 19.0
pub const line_height = 14.0
const most_lines = 3
const gap = 4.0

// A name is cut to the first length if it has to be, and to the second in any case.
const usual_length = 30
const greatest_length = 120

const narrowest_plain = 24.0

// The stage has this much room to the right of the last lane.
const overhang = 12.0

pub fn note_on(story: Story, dots: [Size]) -> Text {
  match dots.filter_map(dot => story.dots[dot].figure) {
    [] => counted(dots.size, "dot")
    [figure] => counted(figure.count, "value")
    else => counted(dots.size, "average")
  }
}

// It's none if the lane has no room for the note.
pub fn note_size(note: Str, lane: Box) -> F64? { size_to_fit(note, lane.width, note_type) }

// Returns the labels for each of the story's stages.
pub fn labels_of(story: Story, layouts: [Layout]) -> List<List<Label>> {
  List.filled_by(layouts.size, index => {
    (lanes, groups) = (layouts[index].lanes, story.stages[index].groups)
    if lanes.is_empty() { return [] }
    has_note = groups.map(group => note_size(note_on(story, group.dots), lanes[0]) is not none)
    fit(groups.map(group => group.label), has_note, lanes)
  })
}

// The lanes are equally wide. Of the styles that name the most of them, this takes the plainest.
fn fit(names: [Text], has_note: [Bool], lanes: [Box]) -> List<Label> {
  if as_plain(names, has_note, lanes) is some(labels) { return labels }

  upright_stride = (line_height / lanes[0].width).ceil().to_int_clamped(1)
  for stride in 1..=upright_stride {
    if as_stacked(names, lanes, stride) is some(labels) { return labels }
  }

  as_slanted(names, has_note.has(true), lanes, upright_stride)
}

fn as_plain(names: [Text], has_note: [Bool], lanes: [Box]) -> List<Label>? {
  room = lanes[0].width
  if room < narrowest_plain { return none }
  if are_plain(names, List.filled(names.size, true), lanes) {
    return List.filled_by(names.size, lane => Label { lane, style: :plain(true) })
  }

  if not are_plain(names, has_note, lanes) { return none }
  List.filled_by(names.size, lane => Label { lane, style: :plain(has_note[lane]) })
}

// A name may run over its lane, as long as its neighbors leave it the room.
fn are_plain(names: [Text], is_large: [Bool], lanes: [Box]) -> Bool {
  var taken = 0.0
  for lane, name in names {
    box = lanes[lane].narrowed_to(
      plain_width(name, is_large[lane], lanes[lane].width) else return false
    )
    if box.left < taken { return false }
    taken = box.right()
  }

  taken <= right_edge(lanes)
}

// It's none if the name has too many characters for a lane of this width.
fn plain_width(name: Str, is_large: Bool, room: F64) -> F64? {
  if is_large {
    return if shortened(name, room) == name { some(text_width(name, large_type)) } else { none }
  }

  // In small type, a name of two parts has a second line, which is level with its neighbors' notes.
  (first, rest) = name.cut_text(" · ")
  second = rest else ""
  if [first, second].any(part => shortened(part, room * 1.2) != part) { return none }
  if text_width(second, small_type) > room { return none }
  max(text_width(first, small_type), text_width(second, small_type))
}

fn as_stacked(names: [Text], lanes: [Box], stride: Int) -> List<Label>? {
  var stacks = List<List<Text>>()
  for lane in 0..names.size by stride {
    middle = lanes[lane].center_x()
    room = min(lanes[lane].width * F64(stride), 2.0 * min(middle, right_edge(lanes) - middle)) - gap
    stacks.push(
      try (lines_of(cut(names[lane], greatest_length), room)
        else lines_of(cut(names[lane], usual_length), room))
    )
  }

  note_y = first_line + line_height * F64(stacks.map(lines => lines.size).max() else 0) + 2.0
  List.filled_by(stacks.size, at => Label {
    lane: at * stride,
    style: :stacked(stacks[at], note_y),
  })
}

fn lines_of(name: Str, room: F64) -> List<Text>? {
  lines = wrapping.at_spaces(name, room, fitted_width)
  if lines.size > most_lines or lines.any(line => fitted_width(line) > room) { return none }
  lines
}

// The slant is the gentlest at which the names clear each other and the stage's left edge.
fn as_slanted(names: [Text], has_notes: Bool, lanes: [Box], stride: Int) -> List<Label> {
  named = List.filled_by(
    names.size.ceil_div(stride),
    at => (at * stride, cut(names[at * stride], usual_length)),
  )
  degrees = [45.0, 60.0, 75.0].first_where(tried => {
    turn = tried.to_radians()
    lanes[0].width * F64(stride) * turn.sin() >= line_height and named.all(((lane, text)) => {
      fitted_width(text) * turn.cos() + line_height / 2.0 <= lanes[lane].center_x()
    })
  }) else 90.0

  (y, note_y) = if has_notes { (29.0, some(first_line)) } else { (13.0, none) }
  named.map(((lane, text)) => Label { lane, style: :slanted(text, degrees, y, note_y) })
}

// How far down the label reaches. A plain one fits in the room that's always kept.
pub fn Label.depth(self) -> F64 {
  match @style {
    :plain(_) => 0.0
    :stacked(_, note_y) => note_y + gap
    :slanted(text, degrees, y, _) =>
      y + fitted_width(text) * degrees.to_radians().sin() + line_height / 2.0
  }
}

// This leaves some room for a wider font than the one that `text_width` knows.
fn fitted_width(text: Str) -> F64 { text_width(text, fitted_type) * 1.08 }

fn right_edge(lanes: [Box]) -> F64 { lanes[lanes.size - 1].right() + overhang }

fn cut(name: Str, most: Int) -> Text {
  if unicode.first_graphemes(name, most) == name { return name }
  "{unicode.first_graphemes(name, most - 1)}…"
}
