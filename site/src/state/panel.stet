// Which of the side panel's tabs is open.

pub table Tab | label: Str {
  result      | "Result"
  clip        | "Clip"
  row         | "Follow a row"
}

pub var tab = Tab.result

pub fn open(wanted: Tab) { @tab = wanted }
