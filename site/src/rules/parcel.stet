// What's sent to a colleague, and the file that holds it. The page calls this a story, but in the
// code it's a parcel, since a Story is what the steps do to a table.
import json { Json }
import ./sheet { Sheet }
import ./spelled { Spelled }
import ./timeline { Timeline, longest, max_clips, shortest }
import ./unreadable { Unreadable, max_bytes, max_columns }

pub const max_title = 80
pub const max_note = 500

// JSON can take six bytes for one, so this leaves room for any table that's within its own limit.
pub const max_file_bytes = 8 * max_bytes

pub data Parcel {
  title: Text,
  note: Text,
  timeline: Timeline,
  disguised: List<Text>,
  left_out: Int,
  columns: List<Spelled>,
}

pub Parcel is Json

// The field's name is what tells a story from any other JSON.
data StoryFile { rows_as_moving_dots: Parcel }
StoryFile is Json { is_saved = true }

const signature = `"rows_as_moving_dots"`

pub type Refusal =
  | not_a_story
  | cut_short
  | damaged(reason: Text)
  | large_file
  | long_title(characters: Int)
  | long_note(characters: Int)
  | no_columns
  | table(problem: Unreadable)
  | misfit_clips

pub fn Refusal.message(self) -> Text {
  match self {
    :not_a_story => "That file isn't a story. A story is the file that “Send the story” downloads."
    :cut_short => "The file is cut short or damaged. Ask for it to be sent again."
    :damaged(reason) => "The file is damaged: {reason}."
    :large_file => "The file is larger than a story can be."
    :long_title(count) =>
      "The title has {count.with_commas()} characters, and the most is {max_title}."
    :long_note(count) =>
      "The note has {count.with_commas()} characters, and the most is {max_note}."
    :no_columns => "A story needs at least one column that's kept or disguised."
    :table(:too_large) =>
      "The story's table comes to more than {max_bytes / 1_000_000} MB, counting any codes."
    :table(problem) => problem.message()
    :misfit_clips => "The story's clips don't fit its table."
  }
}

// These are quick enough to check as someone types.
pub fn check_outline(title: Str, note: Str, column_count: Size) fails Refusal {
  if title.char_count() > max_title { fail Refusal.long_title(title.char_count()) }
  if note.char_count() > max_note { fail Refusal.long_note(note.char_count()) }
  if column_count == 0 { fail Refusal.no_columns }
}

// The table, if this is a story that the page can show.
pub fn Parcel.sheet(self) -> Sheet fails Refusal {
  claim if succeeds { @timeline.can_run_on(result.names()) }
  claim if succeeds { @title.char_count() <= 80 and @note.char_count() <= 500 }

  check_outline(@title, @note, @columns.size)
  if @title.is_blank() { fail Refusal.damaged("it has no title") }
  if @columns.any(column => column.cells.size != @columns[0].cells.size) {
    fail Refusal.damaged("its columns aren't equally long")
  }

  sheet = Sheet.of(@columns) catch problem { fail Refusal.table(problem) }
  names = sheet.names()
  if has_repeats(names) or names.any(name => name.is_blank()) {
    fail Refusal.damaged("its columns don't each have a name of their own")
  }

  if not 0 <= @left_out <= max_columns - @columns.size
      or has_repeats(@disguised)
      or not @disguised.all(name => names.has(name)) {
    fail Refusal.damaged("what it says was hidden doesn't fit its table")
  }

  if not @timeline.can_run_on(names) or @timeline.steps().any(step => has_repeats(step.columns())) {
    fail Refusal.misfit_clips
  }

  sheet
}

fn has_repeats(names: [Text]) -> Bool { Set.of(names).size < names.size }

pub fn Parcel.read(file: [u8]) -> Parcel fails Refusal {
  claim if succeeds { result.sheet() succeeds }

  if file.size > max_file_bytes { fail Refusal.large_file }
  if not file.contains(signature) { fail Refusal.not_a_story }
  found = json.decode<StoryFile>(file) catch error { fail refusal_for(error) }
  _ = found.rows_as_moving_dots.sheet()
  found.rows_as_moving_dots
}

fn refusal_for(error: json.Error) -> Refusal {
  if error.cause == :not_json { return :cut_short }
  part = error.path.strip_prefix("rows_as_moving_dots.") else "it"
  if not part.starts_with("timeline") { return :damaged("{part} {error.reason}") }
  :damaged(
    "its clips can't be read. There can be {max_clips}, each of {shortest / 1000} to {longest / 1000} seconds"
  )
}

pub fn Parcel.file(self) -> Text fails Refusal {
  // The page never writes a file that it would refuse.
  claim if succeeds { Parcel.read(result) returns opened and opened == self }

  // It holds nothing but the parcel.
  claim if succeeds {
    result == json.encode(StoryFile { rows_as_moving_dots: self })
  }

  text = json.encode(StoryFile { rows_as_moving_dots: self })
  _ = Parcel.read(text)
  text
}
