// The numbers in a caption. Its sentence is written from these alone.
import ../rules/keeping { Keep }
import ../rules/ledger { Fate, Move }
import ../rules/timeline { Playhead }
import ./film { Film }
import ./frame { Frame }

// How much of something a step has done so far, out of all that it will.
pub data Share { done: Int, total: Int }

// A dot takes with it the rows that were merged into it, so a removal is counted both ways.
pub data Exits { dots: Share, rows: Share }

pub type Counts =
  | opening(rows: Int)
  | removing(exits: Exits, left: Int)
  | merging(duplicates: Share, left: Int, keep: Keep)
  | grouping(arrivals: Share, groups: Int)
  | averaging(exits: Exits, values: Share, averages: Int, column: Text)

pub fn counts_of(film: Film, frame: Frame, playhead: Playhead) -> Counts {
  proved require frame.ledger == film.frame_at(playhead).ledger
  claim result.are_true_of(film, frame, playhead)

  if not film.has_begun(playhead) { return :opening(frame.dots.size) }
  clip = playhead.clip
  moves = film.story.changes[clip].moves
  match film.story.steps[clip] {
    :remove_blanks(_) | :remove_matching(_) =>
      :removing(exits_of(film, frame, clip), frame.dots.size)
    :merge_duplicates(_, keep) =>
      :merging(share_that(moves, frame, is_joining), frame.dots.size, keep)
    :group(_) => {
      landed = frame.dots.count(dot => film.has_landed(dot, playhead))
      :grouping(
        Share { done: landed, total: frame.dots.size },
        film.story.stages[clip + 1].groups.size,
      )
    }
    :average(column) => {
      first_average = film.story.stages[clip].ledger.fates.size
      averages = frame.dots.count(dot => dot >= first_average)
      :averaging(
        exits_of(film, frame, clip),
        share_that(moves, frame, is_joining),
        averages,
        column,
      )
    }
  }
}

fn is_leaving(move: Move) -> Bool { move == :leave }

fn is_joining(move: Move) -> Bool { move is :join(_) }

// How many dots make a kind of move, and how many of those the frame no longer shows.
fn share_that(moves: [Move], frame: Frame, does: fn(Move) -> Bool) -> Share {
  proved require moves.size == frame.ledger.fates.size
  claim result.is_of(moves, frame, does)

  var share = Share { done: 0, total: 0 }
  for dot, move in moves {
    // Both counts are right for the dots so far.
    invariant share.total == moves[..dot].count(does)
    invariant share.done == gone(moves, frame, does, dot)

    if not does(move) { continue }
    share.total += 1
    if frame.ledger.fates[dot] != :visible { share.done += 1 }
  }

  share
}

fn exits_of(film: Film, frame: Frame, clip: Size) -> Exits {
  proved require clip < film.story.steps.size
    and film.story.changes[clip].moves.size == frame.ledger.fates.size
  claim result.are_true_of(film, frame, clip)

  story = film.story
  in_the_end =
    story.stages[clip + 1].ledger.fates[..story.row_count].count(fate => fate == :removed(clip))
  Exits {
    dots: share_that(story.changes[clip].moves, frame, is_leaving),
    rows: Share { done: frame.dropped_by(clip), total: in_the_end },
  }
}

// Each count is of the dots that are on the stage, of those that have gone from it, or of the rows
// in the step's tray.
pub spec fn Counts.are_true_of(self, film: Film, frame: Frame, playhead: Playhead) -> Bool {
  (story, clip) = (film.story, playhead.clip)
  if playhead == Playhead {} or clip >= story.steps.size {
    return self == :opening(frame.dots.size)
  }

  moves = story.changes[clip].moves
  match (story.steps[clip], self) {
    (:remove_blanks(_) | :remove_matching(_), :removing(exits, left)) =>
      exits.are_true_of(film, frame, clip) and left == frame.dots.size
    (:merge_duplicates(_, chosen), :merging(duplicates, left, keep)) => keep == chosen
      and duplicates.is_of(moves, frame, move => move is :join(_))
      and left == frame.dots.size
    (:group(_), :grouping(arrivals, groups)) => arrivals.total == frame.dots.size
      and arrivals.done == frame.dots.count(
        dot => dot < moves.size and film.scenes[clip].routes[dot].flight.end <= playhead.progress
      )
      and groups == story.stages[clip + 1].groups.size
    (:average(_), :averaging(exits, values, averages, _)) => exits.are_true_of(film, frame, clip)
      and values.is_of(moves, frame, move => move is :join(_))
      and averages == frame.dots.count(dot => dot >= story.stages[clip].ledger.fates.size)
    else => false
  }
}

spec fn Exits.are_true_of(self, film: Film, frame: Frame, clip: Size) -> Bool {
  story = film.story
  clip < story.steps.size
    and @dots.is_of(story.changes[clip].moves, frame, move => move == :leave)
    and @rows.done == frame.dropped.count(it => it.step == clip)
    and @rows.total == story.stages[clip + 1].ledger.fates[..story.row_count].count(
      fate => fate == :removed(clip)
    )
}

spec fn Share.is_of(self, moves: [Move], frame: Frame, does: fn(Move) -> Bool) -> Bool {
  @total == moves.count(does) and @done == gone(moves, frame, does, moves.size)
}

// How many of the first `count` dots make a kind of move and aren't on the stage.
spec fn gone(moves: [Move], frame: Frame, does: fn(Move) -> Bool, count: Int) -> Int {
  range_list(0, count)
    .count(dot => 0 <= dot < moves.size and does(moves[dot]) and not frame.dots.has(dot))
}

// A reader who checks the sums finds no dot missing: those that a caption accounts for are all that
// were on show as its step began.
pub proof fn counts_add_up(counts: Counts, film: Film, frame: Frame, playhead: Playhead) {
  require playhead.clip < film.story.stages.size and frame.ledger == film.frame_at(playhead).ledger
  require counts.are_true_of(film, frame, playhead)

  spec at_first = film.story.stages[playhead.clip].ledger.fates.count(fate => fate == :visible)
  claim match counts {
    :opening(rows) => rows == film.story.row_count
    :removing(exits, left) => exits.dots.done + left == at_first
    :merging(duplicates, left, _) => duplicates.done + left == at_first
    :grouping(arrivals, _) => arrivals.total == at_first
    :averaging(exits, values, _, _) => exits.dots.total + values.total == at_first
  }

  if film.has_begun(playhead) {
    spec change = film.story.changes[playhead.clip]
    spec stage = film.story.stages[playhead.clip]
    spec size = stage.ledger.fates.size
    match film.story.steps[playhead.clip] {
      :average(_) => {
        prove every dot, move in change.moves { (move != :stay) == stage.ledger.shows(dot) }
        all_dots_move(stage.ledger.fates, change.moves, change.moves.size)
      }
      :merge_duplicates(_, _) => {
        prove change.moves.size == size and every move in change.moves { move != :leave }
        dots_stay_or_go(stage.ledger.fates, change.moves, frame, move => move is :join(_), size)
      }
      else => {
        prove change.moves.size == size and every move in change.moves { move is not :join(_) }
        dots_stay_or_go(stage.ledger.fates, change.moves, frame, move => move == :leave, size)
        if film.story.steps[playhead.clip] is :group(_) {
          prove every move in change.moves { move == :stay }
        }
      }
    }
  }
}

proof fn dots_stay_or_go(
  before: [Fate],
  moves: [Move],
  frame: Frame,
  does: fn(Move) -> Bool,
  count: Int,
) {
  require 0 <= count <= before.size
    and before.size == moves.size
    and moves.size == frame.ledger.fates.size
  require every dot, fate in before {
    if fate == :visible {
      does(moves[dot]) or frame.ledger.fates[dot] == :visible
    } else {
      not does(moves[dot]) and frame.ledger.fates[dot] != :visible
    }
  }

  claim frame.ledger.fates[..count].count(fate => fate == :visible)
      + gone(moves, frame, does, count)
    == before[..count].count(fate => fate == :visible)

  if count > 0 { dots_stay_or_go(before, moves, frame, does, count - 1) }
}

proof fn all_dots_move(before: [Fate], moves: [Move], count: Int) {
  require 0 <= count <= moves.size
  require every dot, move in moves { (move != :stay) == (before.get(dot) == Fate.visible) }

  claim moves[..count].count(move => move == :leave)
      + moves[..count].count(move => move is :join(_))
    == before[..min(count, before.size)].count(fate => fate == :visible)

  if count > 0 { all_dots_move(before, moves, count - 1) }
}
