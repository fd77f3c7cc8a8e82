// Decides each dot's move, from plain facts about the dots. Each list has one entry for each dot.
import ./keeping { Extreme, Standing }
import ./ledger { Fate, Ledger, Move, are_sound }

pub fn removals(ledger: Ledger, is_unwanted: [Bool]) -> List<Move> {
  require is_unwanted.size == ledger.fates.size
  claim are_sound(result, ledger) and result.size == ledger.fates.size
  claim every dot, move in result {
    move == if ledger.fates[dot] == :visible and is_unwanted[dot] { Move.leave } else { Move.stay }
  }

  List.filled_by(is_unwanted.size, dot => {
    if ledger.fates[dot] == :visible and is_unwanted[dot] { Move.leave } else { Move.stay }
  })
}

// Each dot joins the first that has the same key. One with no key is nobody's duplicate.
pub fn mergers<K: Key + Copy + Owned>(ledger: Ledger, keys: [K?]) -> List<Move> {
  require keys.size == ledger.fates.size
  claim are_sound(result, ledger) and result.size == ledger.fates.size

  // Nothing is thrown away, and dots that differ are never merged.
  claim every dot, move in result {
    match move {
      :stay => true
      :leave => false
      :join(first) => first < dot and keys[dot] is not none and keys[first] == keys[dot]
    }
  }

  // No duplicate is left.
  claim every later in 0..result.size {
    every earlier in 0..later {
      if ledger.fates[earlier] == :visible
          and ledger.fates[later] == :visible
          and keys[later] is not none
          and keys[earlier] == keys[later] {
        result[later] is :join(_)
      }
    }
  }

  var first_with = Map<K, Size>(), moves = List<Move>()
  for dot, found in keys {
    invariant moves.size == dot
    invariant every key, first in first_with {
      first < dot
        and keys[first] == key
        and ledger.fates[first] == :visible
        and moves[first] == :stay
    }

    invariant every done, move in moves {
      if ledger.fates[done] == :visible and keys[done] is some(key) {
        first_with.get(key) is some(first)
          and first <= done
          and move == if first == done { Move.stay } else { Move.join(first) }
      } else {
        move == :stay
      }
    }

    if ledger.fates[dot] == :visible and found is some(key) {
      first = first_with.get_or_insert(key, dot)
      moves.push(if first == dot { :stay } else { :join(first) })
    } else {
      moves.push(:stay)
    }
  }

  moves
}

// Takes moves in which each copy joins the first of its set, and sends them to the best instead.
pub fn rerouted(firsts: [Move], standings: [Standing], extreme: Extreme) -> List<Move> {
  // The best so far of each set is noted under its first copy.
  var best = List.filled_by(firsts.size, dot => dot)
  for dot, move in firsts {
    if move is :join(first) and extreme.prefers(standings[dot], standings[best[first]]) {
      best[first] = dot
    }
  }

  List.filled_by(firsts.size, dot => {
    kept = best[first_copy(firsts, dot)]
    if kept == dot { Move.stay } else { Move.join(kept) }
  })
}

fn first_copy(firsts: [Move], dot: Size) -> Size {
  if firsts[dot] is :join(first) { first } else { dot }
}

// Makes `count` new dots. Each dot on show joins the one that it's assigned, or leaves if it has
// none.
pub fn poolings(ledger: Ledger, assigned: [Size?], count: Size) -> List<Move> {
  require assigned.size == ledger.fates.size
  require assigned.all(pool => pool is not some(index) or index < count)
  claim are_sound(result, ledger) and result.size == ledger.fates.size + count
  claim every dot, fate in ledger.fates {
    if fate == :visible {
      result[dot]
        == if assigned[dot] is some(index) { Move.join(assigned.size + index) } else { Move.leave }
    }
  }

  List.filled_by(assigned.size + count, dot => {
    if ledger.fates.get(dot) != Fate.visible { return Move.stay }
    if assigned[dot] is some(index) { Move.join(assigned.size + index) } else { Move.leave }
  })
}
