// The account of where every row is. Everything that the page draws or counts comes from one.
//
// Dots are numbered from 0. The first are the table's rows, in order, and any after those are the
// averages that steps have made. Steps are numbered from 0 too.

pub type Fate = visible | merged(into: Size) | removed(by: Size)

pub type Ledger {
  pub readonly row_count: Size,
  pub readonly steps_begun: Size,
  pub readonly fates: List<Fate>,
}
  // No row is ever without a fate.
  claim @row_count <= @fates.size
  // What was merged is in a dot that's on show, and what was removed names a step that has begun.
  claim every fate in @fates {
    match fate {
      :visible => true
      :merged(into) => into < @fates.size and @fates[into] == :visible
      :removed(by) => by < @steps_begun
    }
  }

pub fn Ledger.new(row_count: Size) -> Ledger {
  claim result.row_count == row_count and result.steps_begun == 0
  claim result.fates.size == row_count and result.fates.all(fate => fate == :visible)

  Ledger { row_count, steps_begun: 0, fates: List.filled(row_count, Fate.visible) }
}

pub fn Ledger.shows(self, dot: Size) -> Bool { dot < @fates.size and @fates[dot] == :visible }

// The dot on show that stands for this one, which may be itself. It's none once that's removed.
pub fn Ledger.host_of(self, dot: Size) -> Size? {
  require dot < @fates.size
  claim (result is none) == (@fates[dot] is :removed(_))
  claim if result is some(host) { host < @fates.size and @fates[host] == :visible }

  match @fates[dot] {
    :visible => dot
    :merged(into) => into
    :removed(_) => none
  }
}

pub fn Ledger.visible_dots(self) -> List<Size> {
  claim every dot in result { dot < @fates.size and @fates[dot] == :visible }
  claim every dot in 0..@fates.size {
    if @fates[dot] == :visible { result.has(dot) }
  }

  claim every later in 0..result.size {
    every earlier in 0..later { result[earlier] < result[later] }
  }

  claim result.size == @fates.count(fate => fate == :visible)
  claim result.count(dot => dot < @row_count)
    == @fates[..@row_count].count(fate => fate == :visible)

  var dots = List<Size>()
  for dot, fate in @fates {
    invariant dots.count(it => it < @row_count)
      == @fates[..min(dot, @row_count)].count(it => it == :visible)

    if fate == :visible { dots.push(dot) }
  }

  dots
}

// How many of the table's rows each dot stands for, which is 0 for one that isn't on show.
pub fn Ledger.weights(self) -> List<Int> {
  claim result.size == @fates.size
  claim every dot, weight in result {
    weight
      == Int(dot < @row_count and @fates[dot] == :visible)
        + @fates[..@row_count].count(fate => fate == :merged(dot))
  }

  var weights = List.filled(@fates.size, 0)
  for row in 0..@row_count {
    if @host_of(row) is some(host) { weights[host] += 1 }
  }

  weights
}

pub data Tally { visible: Int, merged: Int, removed: Int }

pub fn Ledger.tally(self) -> Tally {
  claim result.visible + result.merged + result.removed == @row_count
  claim result.visible == @fates[..@row_count].count(fate => fate == :visible)
  claim result.merged == @fates[..@row_count].count(fate => fate is :merged(_))
  claim result.removed == @fates[..@row_count].count(fate => fate is :removed(_))

  var visible = 0, merged = 0, removed = 0
  for fate in @fates[..@row_count] {
    match fate {
      :visible => visible += 1
      :merged(_) => merged += 1
      :removed(_) => removed += 1
    }
  }

  Tally { visible, merged, removed }
}

// What a step does with one dot, and so with all the rows that are in it.
pub type Move = stay | leave | join(Size)

// Only a dot that's on show can move, and it may only join one that's on show and stays there. Any
// moves past the end of the ledger are those of new dots.
pub fn are_sound(moves: [Move], ledger: Ledger) -> Bool {
  moves.size >= ledger.fates.size and every dot, move in moves {
    match move {
      :stay => true
      :leave => ledger.shows(dot)
      :join(into) => ledger.shows(dot)
        and into < moves.size
        and moves[into] == :stay
        and (into >= ledger.fates.size or ledger.fates[into] == :visible)
    }
  }
}

// One step's moves, and the ledger as that step begins.
pub type Change { pub readonly before: Ledger, pub readonly moves: List<Move> }
  claim @before.steps_begun > 0
  claim @moves.size == @before.fates.size and are_sound(@moves, @before)

// As a step begins, every dot is where the last step left it, and any new ones are on show.
pub spec fn Change.starts_from(self, ledger: Ledger) -> Bool {
  @before.row_count == ledger.row_count
    and @before.steps_begun == ledger.steps_begun + 1
    and @before.fates.size >= ledger.fates.size
    and every dot, fate in @before.fates {
      if dot < ledger.fates.size {
        fate == ledger.fates[dot]
      } else {
        fate == :visible and @moves[dot] == :stay
      }
    }
}

// The dot whose move this one goes along with.
pub spec fn Ledger.carrier_of(self, dot: Int) -> Int {
  if @fates[dot] is :merged(into) { into } else { dot }
}

// As a step ends, every row has gone where its dot was sent.
pub spec fn Change.ends_in(self, ledger: Ledger) -> Bool {
  ledger.row_count == @before.row_count
    and ledger.steps_begun == @before.steps_begun
    and ledger.fates.size == @before.fates.size
    and every dot, fate in ledger.fates {
      match @moves[@before.carrier_of(dot)] {
        :stay => fate == @before.fates[dot]
        :leave => fate is :removed(by) and by == @before.steps_begun - 1
        :join(into) => fate == :merged(into)
      }
    }
}

pub fn Change.new(ledger: Ledger, take moves: List<Move>) -> Change {
  proved require are_sound(moves, ledger)
  claim result.moves == moves and result.starts_from(ledger)

  before = Ledger {
    row_count: ledger.row_count,
    steps_begun: ledger.steps_begun + 1,
    fates: List.filled_by(moves.size, dot => ledger.fates.get(dot) else Fate.visible),
  }

  Change { before, moves }
}

pub fn Change.step(self) -> Size { @before.steps_begun - 1 }

// The ledger partway through the step. A dot that's still on its way counts as visible.
pub fn Change.partway(self, has_landed: [Bool]) -> Ledger {
  require has_landed.size == @moves.size
  claim result.row_count == @before.row_count and result.steps_begun == @before.steps_begun
  claim result.fates.size == @before.fates.size

  // A row goes wherever its dot goes, and only once that has landed.
  claim every dot, fate in result.fates {
    match @before.host_of(dot) {
      some(host) if has_landed[host] and @moves[host] == :leave => fate == :removed(@step())
      some(host) if has_landed[host] and @moves[host] is :join(into) => fate == :merged(into)
      else => fate == @before.fates[dot]
    }
  }

  // No row comes back, or has its removal blamed on another step.
  claim every dot, fate in @before.fates {
    if fate is :removed(_) { result.fates[dot] == fate }
  }

  claim every dot, fate in result.fates {
    if fate == :visible { @before.fates[dot] == :visible }
  }

  fates = List.filled_by(@moves.size, dot => @fate_of(dot, has_landed))
  Ledger { ..@before, fates }
}

fn Change.fate_of(self, dot: Size, has_landed: [Bool]) -> Fate {
  host = @before.host_of(dot) else return @before.fates[dot]
  match if has_landed[host] { @moves[host] } else { Move.stay } {
    :stay => @before.fates[dot]
    :leave => :removed(@step())
    :join(into) => :merged(into)
  }
}

pub fn Change.after(self) -> Ledger {
  claim @ends_in(result)

  @partway(List.filled(@moves.size, true))
}
