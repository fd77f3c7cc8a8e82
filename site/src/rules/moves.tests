import ./keeping { Amount }
import ./ledger { Change }

fn without_first_row() -> Ledger { Change(Ledger(4), [:leave, :stay, :stay, :stay]).after() }

test "a row that has gone isn't removed again" {
  expect removals(without_first_row(), [true, true, false, false]) == [:stay, :leave, :stay, :stay]
}

test "a duplicate joins the first copy that's still on show" {
  keys: List<Int?> = [7, 7, none, 7]
  expect mergers(Ledger(4), keys) == [:stay, :join(0), :stay, :join(0)]
  expect mergers(without_first_row(), keys) == [:stay, :stay, :stay, :join(1)]
}

test "copies go to the first of the best, which may come after them" {
  firsts: List<Move> = [:stay, :stay, :join(0), :join(0), :join(0)]
  standings = [2, 9, 3, 3, 1].map(it => Standing.number(Amount { value: u64(it) }))
  expect rerouted(firsts, standings, :highest) == [:join(2), :stay, :stay, :join(2), :join(2)]
  expect rerouted(firsts, standings, :lowest) == [:join(4), :stay, :join(4), :join(4), :stay]
}

test "a dot that isn't pooled leaves" {
  moves = poolings(without_first_row(), [none, 1, none, 0], 2)
  expect moves == [:stay, :join(5), :leave, :join(4), :stay, :stay]
}
