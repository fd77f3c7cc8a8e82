// One instant of the story. The picture is painted from a frame, and the caption and the counts are
// read from the same one.
import ../rules/ledger { Change, Ledger, Tally }
import ../rules/timeline { Progress, whole }

// A removed row, which lies in the tray of the step that removed it.
pub data Dropped { row: Size, step: Size }

pub type Frame {
  pub readonly ledger: Ledger,
  pub readonly dots: List<Size>,
  pub readonly dropped: List<Dropped>,
  pub readonly tally: Tally,
}
  // Every row is in the picture: as a dot, inside a dot, or in its step's tray.
  claim every row in 0..@ledger.row_count {
    match @ledger.fates[row] {
      :visible => @dots.has(row)
      :merged(into) => @dots.has(into)
      :removed(step) => @dropped.has(Dropped { row, step })
    }
  }
  // So is every average that's on show.
  claim every dot, fate in @ledger.fates {
    if fate == :visible { @dots.has(dot) }
  }
  // Nothing else is, and nothing is there twice.
  claim every dot in @dots { dot < @ledger.fates.size and @ledger.fates[dot] == :visible }
  claim every it in @dropped {
    it.row < @ledger.row_count and @ledger.fates[it.row] == :removed(it.step)
  }
  claim @dots.size == @ledger.fates.count(fate => fate == :visible)
  claim @dropped.size == @ledger.fates[..@ledger.row_count].count(fate => fate is :removed(_))
  // The counts are those of the picture, and they add up to the table.
  claim @tally.visible == @dots.count(dot => dot < @ledger.row_count)
  claim @tally.removed == @dropped.size
  claim @tally.visible + @tally.merged + @tally.removed == @ledger.row_count

pub fn Frame.new(take ledger: Ledger) -> Frame {
  claim result.ledger == ledger

  var dropped = List<Dropped>()
  for row, fate in ledger.fates[..ledger.row_count] {
    if fate is :removed(step) { dropped.push(Dropped { row, step }) }
  }

  Frame { dots: ledger.visible_dots(), tally: ledger.tally(), dropped, ledger }
}

// `landings` says when each dot lands.
pub fn Frame.during(change: Change, landings: [Progress], progress: Progress) -> Frame {
  require landings.size == change.moves.size
  claim result.ledger.row_count == change.before.row_count

  // However a step is staged, it ends in the same result.
  claim if progress == whole { change.ends_in(result.ledger) }

  Frame(change.partway(landings.map(landing => progress >= landing)))
}

pub fn Frame.dropped_by(self, step: Size) -> Int { @dropped.count(it => it.step == step) }
