// Gives columns, groups and dots names of their own.

pub spec fn are_distinct(names: [Text]) -> Bool {
  every later in 0..names.size {
    every earlier in 0..later { names[earlier] != names[later] }
  }
}

// A name that's taken, or that came earlier in the list, gets a number after it.
pub fn distinct_names(wanted: [Text], taken: [Text] = []) -> List<Text> {
  claim result.size == wanted.size and are_distinct(result)
  claim every name in result { not taken.has(name) }

  var in_use = Set.of(taken), names = List<Text>()
  for base in wanted {
    invariant every name in taken { in_use.has(name) }
    invariant every name in names { in_use.has(name) and not taken.has(name) }

    var name = copy base, attempt = 1
    while in_use.has(name) {
      attempt += 1
      name = "{base} {attempt}"
    }

    in_use.add(name)
    names.push(name)
  }

  names
}

expect distinct_names(["a", "b", "a", "a 2", "a"]) == ["a", "b", "a 2", "a 2 2", "a 3"]
expect distinct_names(["a", "b"], taken: ["b", "b 2"]) == ["a", "b 3"]
