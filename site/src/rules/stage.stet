// How things stand between two steps.
import ./grouping { Group, are_apart }
import ./ledger { Ledger }

pub type Stage { pub readonly ledger: Ledger, pub readonly groups: List<Group> }
  // Each dot on show is in just one group, and no other dot is in any.
  claim are_apart(@groups)
  claim every dot, fate in @ledger.fates {
    if fate == :visible {
      any group in @groups { group.dots.has(dot) }
    }
  }
  claim every group in @groups {
    every dot in group.dots { @ledger.shows(dot) }
  }

// The dots that aren't on show are left out of their groups.
pub fn Stage.new(take ledger: Ledger, groups: [Group]) -> Stage {
  proved require are_apart(groups)
  proved require every dot, fate in ledger.fates {
    if fate == :visible {
      any group in groups { group.dots.has(dot) }
    }
  }

  claim result.ledger == ledger and result.keeps(groups)

  remaining =
    groups.map(group => Group { ..group, dots: group.dots.filter(dot => ledger.shows(dot)) })
  Stage { ledger, groups: remaining }
}

// It has these groups, with those of their dots that are on show.
pub spec fn Stage.keeps(self, groups: [Group]) -> Bool {
  @groups.size == groups.size and every index, group in @groups {
    group.key == groups[index].key
      and group.label == groups[index].label
      and group.dots == groups[index].dots.filter(dot => @ledger.shows(dot))
  }
}

pub fn Stage.group_of(self, dot: Size) -> read Group {
  claim result.dots.has(dot) and @groups.has(result)

  @groups.first_where(group => group.has(dot)) else panic("every dot on show is in a group")
}

// The number of each dot's group, which is none for a dot that isn't on show.
pub fn Stage.group_numbers(self) -> List<Size?> {
  claim result.size == @ledger.fates.size
  claim every dot, number in result {
    if number is some(index) { index < @groups.size and @groups[index].dots.has(dot) }
  }

  claim every index, group in @groups {
    every dot in group.dots { result[dot] == index }
  }

  var numbers: List<Size?> = List.filled(@ledger.fates.size, none)
  for index, group in @groups {
    for dot in group.dots { numbers[dot] = index }
  }

  numbers
}
