// Decides each dot's move, from plain facts about the dots. Each list has one entry for each dot.
import ./keeping { Extreme, Standing }
import ./ledger { Fate, Ledger, Move, are_sound }
import ./meaning { merges_into_best }

pub fn removals(ledger: Ledger, is_unwanted: [Bool]) -> List<Move> {
  require is_unwanted.size == ledger.fates.size
  claim are_sound(result, ledger) and result.size == ledger.fates.size
  claim every dot, move in result {
    move == if ledger.fates[dot] == :visible and is_unwanted[dot] { Move.leave } else { Move.stay }
  }

  List.filled_by(is_unwanted.size, dot => {
    if ledger.fates[dot] == :visible and is_unwanted[dot] { Move.leave } else { Move.stay }
  })
}

// Each dot joins the first that has the same key. One with no key is nobody's duplicate.
pub fn mergers<K: Key + Copy + Owned>(ledger: Ledger, keys: [K?]) -> List<Move> {
  require keys.size == ledger.fates.size
  claim are_sound(result, ledger) and result.size == ledger.fates.size

  // Nothing is thrown away, and dots that differ are never merged.
  claim every dot, move in result {
    match move {
      :stay => true
      :leave => false
      :join(first) => first < dot and keys[dot] is not none and keys[first] == keys[dot]
    }
  }

  // No duplicate is left.
  claim every later in 0..result.size {
    every earlier in 0..later {
      if ledger.fates[earlier] == :visible
          and ledger.fates[later] == :visible
          and keys[later] is not none
          and keys[earlier] == keys[later] {
        result[later] is :join(_)
      }
    }
  }

  var first_with = Map<K, Size>(), moves = List<Move>()
  for dot, found in keys {
    invariant moves.size == dot
    invariant every key, first in first_with {
      first < dot
        and keys[first] == key
        and ledger.fates[first] == :visible
        and moves[first] == :stay
    }

    invariant every done, move in moves {
      if ledger.fates[done] == :visible and keys[done] is some(key) {
        first_with.get(key) is some(first)
          and first <= done
          and move == if first == done { Move.stay } else { Move.join(first) }
      } else {
        move == :stay
      }
    }

    if ledger.fates[dot] == :visible and found is some(key) {
      first = first_with.get_or_insert(key, dot)
      moves.push(if first == dot { :stay } else { :join(first) })
    } else {
      moves.push(:stay)
    }
  }

  moves
}

// Takes moves in which each copy joins the first of its set, and sends them to the best instead.
pub fn rerouted(firsts: [Move], standings: [Standing], extreme: Extreme) -> List<Move> {
  proved require standings.size == firsts.size
  proved require every dot, move in firsts {
    move == :stay or (move is :join(first) and first < dot and firsts[first] == :stay)
  }

  claim result.size == firsts.size
  claim result.count(move => move == :stay) == firsts.count(move => move == :stay)
  claim merges_into_best(
    result,
    (one, other) => are_in_one_set(firsts, one, other),
    (one, other) => one < standings.size
      and other < standings.size
      and extreme.prefers(standings[one], standings[other]),
  )

  // The best so far of each set is noted under its first copy.
  var best = List.filled_by(firsts.size, dot => dot)
  for dot, move in firsts {
    invariant every first, kept in best {
      if firsts[first] == :stay {
        kept < firsts.size and (kept == first or kept < dot) and first_copy(firsts, kept) == first
      }
    }

    invariant every done in 0..dot {
      kept = best[first_copy(firsts, done)]
      not extreme.prefers(standings[done], standings[kept])
        and (done >= kept or extreme.prefers(standings[kept], standings[done]))
    }

    if move is :join(first) and extreme.prefers(standings[dot], standings[best[first]]) {
      best[first] = dot
    }
  }

  moves = List.filled_by(firsts.size, dot => {
    kept = best[first_copy(firsts, dot)]
    if kept == dot { Move.stay } else { Move.join(kept) }
  })

  proof one_stays_in_each_set(firsts, best, moves, firsts.size)
  proof all_sets_are_counted(firsts, moves, moves.size)
  moves
}

fn first_copy(firsts: [Move], dot: Size) -> Size {
  if firsts[dot] is :join(first) { first } else { dot }
}

pub spec fn are_in_one_set(firsts: [Move], one: Size, other: Size) -> Bool {
  one < firsts.size and other < firsts.size and first_copy(firsts, one) == first_copy(firsts, other)
}

// Of the dots before `end`, how many stay whose set starts before `sets`.
spec fn staying(firsts: [Move], moves: [Move], sets: Int, end: Int) -> Int {
  range_list(0, end).count(
    dot => 0 <= dot < min(firsts.size, moves.size)
      and moves[dot] == :stay
      and first_copy(firsts, dot) < sets
  )
}

spec fn keeps_just(firsts: [Move], best: [Size], moves: [Move]) -> Bool {
  best.size == firsts.size and moves.size == firsts.size and every dot in 0..firsts.size {
    first = first_copy(firsts, dot)
    first <= dot
      and firsts[first] == :stay
      and firsts[dot] != :leave
      and best[first] < firsts.size
      and first_copy(firsts, best[first]) == first
      and (moves[dot] == :stay) == (best[first] == dot)
  }
}

// Each set leaves one dot, whichever that is.
proof fn one_stays_in_each_set(firsts: [Move], best: [Size], moves: [Move], sets: Int) {
  require keeps_just(firsts, best, moves) and 0 <= sets <= firsts.size

  claim staying(firsts, moves, sets, moves.size) == firsts[..sets].count(move => move == :stay)

  if sets > 0 {
    one_stays_in_each_set(firsts, best, moves, sets - 1)
    a_set_adds_its_best(firsts, best, moves, sets - 1, moves.size)
  }
}

proof fn a_set_adds_its_best(firsts: [Move], best: [Size], moves: [Move], set: Int, end: Int) {
  require keeps_just(firsts, best, moves) and 0 <= set < firsts.size and 0 <= end <= moves.size

  claim staying(firsts, moves, set + 1, end)
    == staying(firsts, moves, set, end) + Int(firsts[set] == :stay and best[set] < end)

  if end > 0 { a_set_adds_its_best(firsts, best, moves, set, end - 1) }
}

proof fn all_sets_are_counted(firsts: [Move], moves: [Move], end: Int) {
  require moves.size == firsts.size and 0 <= end <= moves.size
  require every dot in 0..firsts.size { first_copy(firsts, dot) <= dot }

  claim staying(firsts, moves, firsts.size, end) == moves[..end].count(move => move == :stay)

  if end > 0 { all_sets_are_counted(firsts, moves, end - 1) }
}

// Makes `count` new dots. Each dot on show joins the one that it's assigned, or leaves if it has
// none.
pub fn poolings(ledger: Ledger, assigned: [Size?], count: Size) -> List<Move> {
  require assigned.size == ledger.fates.size
  require assigned.all(pool => pool is not some(index) or index < count)
  claim are_sound(result, ledger) and result.size == ledger.fates.size + count
  claim every dot, fate in ledger.fates {
    if fate == :visible {
      result[dot]
        == if assigned[dot] is some(index) { Move.join(assigned.size + index) } else { Move.leave }
    }
  }

  List.filled_by(assigned.size + count, dot => {
    if ledger.fates.get(dot) != Fate.visible { return Move.stay }
    if assigned[dot] is some(index) { Move.join(assigned.size + index) } else { Move.leave }
  })
}
