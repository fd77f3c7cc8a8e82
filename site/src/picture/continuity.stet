// The rules that hold from one instant to any later one, however many clips lie between them.
import ../rules/journey { End, ends_in, kept_copy_of }
import ../rules/ledger { Ledger }
import ../rules/story { Story }
import ../rules/timeline { Playhead }
import ./film { Film }

// No row comes back, has its removal blamed on another step, or is parted from the dot that it was
// merged into.
spec fn follows(later: Ledger, earlier: Ledger) -> Bool {
  earlier.fates.size <= later.fates.size and every dot, fate in earlier.fates {
    match fate {
      :visible => true
      :merged(into) => later.fates[dot]
        == if later.fates[into] == :visible { fate } else { later.fates[into] }
      :removed(_) => later.fates[dot] == fate
    }
  }
}

pub proof fn playing_on_undoes_nothing(film: Film, earlier: Playhead, later: Playhead) {
  require later.clip < film.story.steps.size
  require earlier.clip < later.clip
    or (earlier.clip == later.clip and earlier.progress <= later.progress)

  claim follows(film.frame_at(later).ledger, film.frame_at(earlier).ledger)

  if earlier.clip < later.clip { stages_follow(film.story, earlier.clip + 1, later.clip) }
}

// The step that's named for a removal is the one that sent the row's dot away.
pub proof fn removals_are_blamed_fairly(film: Film, playhead: Playhead, row: Size) {
  require row < film.story.row_count

  claim if film.frame_at(playhead).ledger.fates[row] is :removed(step) {
    step <= playhead.clip and was_sent_away(film.story, row, step)
  }

  if playhead.clip < film.story.steps.size { stages_blame_fairly(film.story, playhead.clip, row) }
}

// No outcome names as the kept copy a dot that any Merge duplicates merges away.
pub proof fn kept_copies_stay_kept(story: Story, row: Size, end: End, dot: Size, step: Size) {
  require ends_in(story, row, end) and dot < story.dots.size and step < story.steps.size
  require end is :duplicate(kept, _) and kept == story.identity_of(dot)
  require story.steps[step].kind() == :duplicates

  claim story.changes[step].moves.get(dot) is not :join(_)

  // The copy was on show when it took the row in, and the two have gone everywhere together since.
  prove kept_copy_of(story, row) == dot
  prove every later in step + 1..story.stages.size {
    follows(story.stages[later].ledger, story.stages[step + 1].ledger)
  } by {
    stages_follow(story, step + 1, later)
  }

  prove every earlier in 0..=step {
    follows(story.stages[step].ledger, story.stages[earlier].ledger)
  } by {
    stages_follow(story, earlier, step)
  }
}

spec fn was_sent_away(story: Story, row: Size, step: Size) -> Bool {
  step < story.changes.size
    and story.changes[step].moves[story.changes[step].before.carrier_of(row)] == :leave
}

proof fn stages_follow(story: Story, earlier: Int, later: Int) {
  require 0 <= earlier <= later < story.stages.size

  claim follows(story.stages[later].ledger, story.stages[earlier].ledger)

  if earlier < later { stages_follow(story, earlier, later - 1) }
}

proof fn stages_blame_fairly(story: Story, stage: Int, row: Size) {
  require 0 <= stage < story.stages.size and row < story.row_count

  claim if story.stages[stage].ledger.fates[row] is :removed(step) {
    was_sent_away(story, row, step)
  }

  if stage > 0 { stages_blame_fairly(story, stage - 1, row) }
}
