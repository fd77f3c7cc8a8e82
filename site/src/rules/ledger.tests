// Row 1 is merged into row 0, and the others stay.
fn after_a_merge() -> Ledger { Change(Ledger(4), [:stay, :join(0), :stay, :stay]).after() }

test "a merged row is removed with the dot that it's in" {
  ledger = Change(after_a_merge(), [:leave, :stay, :stay, :stay]).after()
  expect ledger.fates == [:removed(1), :removed(1), :visible, :visible]
  expect ledger.tally() == Tally { visible: 2, merged: 0, removed: 2 }
}

test "a merged row follows its dot into a new one" {
  ledger = Change(after_a_merge(), [:join(4), :stay, :join(4), :leave, :stay]).after()
  expect ledger.fates == [:merged(4), :merged(4), :merged(4), :removed(1), :visible]
  expect ledger.visible_dots() == [4]
  expect ledger.weights() == [0, 0, 0, 0, 3]
  expect ledger.tally() == Tally { visible: 0, merged: 3, removed: 1 }
}

test "a dot is visible until it lands" {
  change = Change(after_a_merge(), [:stay, :stay, :leave, :leave])
  ledger = change.partway([false, false, true, false])
  expect ledger.fates == [:visible, :merged(0), :removed(1), :visible]
}

test "a dot that has gone can't move again" {
  expect are_sound([:stay, :stay, :leave, :join(0)], after_a_merge())
  expect not are_sound([:stay, each(Move.leave, :join(2)), :stay, :stay], after_a_merge())
}

test "no dot can join one that's leaving, or has gone" {
  expect not are_sound([:leave, :stay, :join(0), :stay], after_a_merge())
  expect not are_sound([:stay, :stay, :join(1), :stay], after_a_merge())
}
