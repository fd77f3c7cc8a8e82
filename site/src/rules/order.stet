// The order of cells, which groups, copies and a disguise's codes all go by.
import unicode
import ./cell { Cell }

// These come in this order.
type Tier = number | word | mixed | blank

// Ranks are compared a field at a time. A cell leaves out the fields that its tier has no use for.
pub data Rank {
  tier: Int,
  // A number's value, as bits that sort as it does.
  value: u64 = 0,
  // A word's letters, whatever their capitals.
  letters: Text = "",
  // Words with the same letters go by their capitals outside A to Z before the rest, so CAFÉ and
  // cafÉ both come before Café. They've been in that order since only A to Z counted as having
  // capitals, and any other would change which copy some saved merges keep.
  other_capitals: Text = "",
  // Two spellings never tie, not even 7 and 007, so their order doesn't depend on that of the rows.
  spelling: Text = "",
}

Rank is Ordered

pub fn rank(cell: Cell) -> Rank {
  match cell {
    :filled(text, some(number)) => Rank {
      tier: Int(Tier.number),
      value: number.ordered_bits(),
      spelling: text,
    }
    :filled(text, none) => Rank {
      tier: Int(Tier.word),
      letters: unicode.fold_simple(text),
      other_capitals: text.lower_ascii(),
      spelling: text,
    }
    :mixed => Rank { tier: Int(Tier.mixed) }
    :blank => Rank { tier: Int(Tier.blank) }
  }
}

// This holds whatever the words' capitals.
pub proof fn words_come_before_longer_ones(short: Text, long: Text) {
  (start, whole) = (unicode.fold_simple(short), unicode.fold_simple(long))
  claim if whole.starts_with(start) and whole != start {
    rank(:filled(short, none)) < rank(:filled(long, none))
  }
}
