import test_tabs { BrowserTab, css, open_tab, role }
import ../rules/step { Step, highest }
import ../testing/driving {
  add_column, choose_from_examples, final_bars, go_to_end, open_merge, open_story, open_table,
  paste_table,
}
import ../testing/reading { are_apart, counts, figures, lengths, listed_under, outcomes }
import ../testing/stories {
  corrected_steps, corrected_table, merges_story, pay_steps, pay_story, pay_table, rates_table,
  swap_first_two, undated_table,
}

with test_tabs

fn start_sending(tab: BrowserTab) { tab.click(role(:button, "Send the story")) }

fn sending(table: Str, steps: [Step]) -> BrowserTab {
  tab = open_table(table, steps)
  start_sending(tab)
  tab
}

// Each column's choice, and in brackets the others that it may have.
fn offered(tab: BrowserTab) -> List<Text> {
  tab.texts(css(".choices strong")).map(column => {
    allowed = Privacy.all.map(it => it.label).filter(it => not tab.is_disabled("{it} {column}"))
    chosen = allowed.filter(it => tab.is_checked("{it} {column}"))
    "{column}: {chosen.join("")} ({allowed.filter(it => not chosen.has(it)).join(", ")})"
  })
}

// Downloads the file, and opens it in a browser that has none of the sender's work.
fn deliver(tab: BrowserTab) -> BrowserTab {
  tab.click("Download")
  colleague = open_tab("/", browser: "colleague")
  open_story(colleague, tab.downloads()[0].body)
  go_to_end(colleague)
  colleague
}

fn preview(tab: BrowserTab) -> List<Text> { tab.texts(css(".preview tbody tr")) }

test "a colleague gets the same bars, and nothing of the private columns" {
  tab = sending(pay_table, pay_steps)
  expect offered(tab) == [
    "badge: Disguise (Keep)",
    "phone: Leave out (Keep, Disguise)",
    "dept: Keep (Disguise)",
    "pay: Keep ()",
  ]
  expect tab.texts(css(".choices small")) == [
    "Can't be left out, since “Merge duplicates by badge” uses it.",
    "Can't be left out, since “Group by dept” uses it.",
    "Can only be kept, since “Average pay” needs its values.",
  ]
  expect preview(tab) == [
    "badge #2 #2 #1 #3 (blank)",
    "dept Sales Sales Sales Legal Legal",
    "pay (blank) 90 70 50 60",
  ]

  saved = tab.stored(:local, "project")
  tab.type("Title", "Pay by department")
  colleague = deliver(tab)
  [file] = tab.downloads() else panic("there's one file")
  expect not ["phone", "555-01", "KX7", "AB2", "MM4"].any(it => file.text().contains(it))
  expect file.name == "Pay by department.story.json" and file.text() == pay_story()
  expect tab.stored(:local, "project") == saved and tab.is_disabled("Undo")

  expect listed_under(colleague, "badge") == ["#2", "#2", "#1", "#3", "(blank)"]
  expect figures(colleague) == ["Legal", "2", "55", "Sales", "2", "80"]
  expect counts(colleague) == [0, 4, 1, 5]
  expect colleague.is_visible("The column badge is disguised. 1 column was left out.")
}

test "a colleague keeps the same copies, and is told when that's changed" {
  latest = highest("id", "updated")
  tab = sending(corrected_table, [latest] + corrected_steps[1..])
  expect offered(tab)[..2] == ["id: Disguise (Keep)", "updated: Keep ()"]
  expect tab.texts(css(".choices small"))[1]
    == "Can only be kept, since “Merge duplicates by id, keeping the highest updated” needs its values."

  colleague = deliver(tab)
  expect final_bars(colleague) == ["65", "70"]
  open_merge(colleague)
  colleague.type("Copy to keep", "First")
  expect final_bars(colleague) == ["40", "60"]
  colleague.click("Back to what was sent")
  expect final_bars(colleague) == ["65", "70"]
}

test "a story's file is spelled as it always has been" {
  latest = highest("id", "day")
  table = "id;day;v\na;1;1,5\na;1;1,5\na;2;2,5\nb;1;NA"
  tab = sending(table, [:merge_duplicates([], :first), latest, :average("v")])
  colleague = deliver(tab)
  expect tab.downloads()[0].text() == merges_story
  expect final_bars(colleague) == ["2.5"]
  merged = "Merged into Row 3, in Average v for all rows"
  expect outcomes(colleague)
    == [merged, merged, "Counted in Average v for all rows", "Removed by “Average v”"]
}

test "a missing date doesn't win for a colleague either" {
  latest = highest("id", "updated")
  colleague = deliver(sending(undated_table("NA", "2026-03-09"), [latest, :average("pay")]))
  expect listed_under(colleague, "updated")[0] == "NA" and final_bars(colleague) == ["80"]
}

test "clips that use every column leave none out, and NA stays a blank in a disguise" {
  tab = sending("id,memo,v\n1,a,10\n1,b,10\n1,a,10\n2,,40\n3,c,70\nNA,c,100", [
    :remove_blanks([]),
    :merge_duplicates([], :first),
    :average("v"),
  ])
  expect offered(tab) == ["id: Disguise (Keep)", "memo: Disguise (Keep)", "v: Keep ()"]
  expect preview(tab)[0] == "id #1 #1 #1 #2 #3"
  colleague = deliver(tab)
  expect listed_under(colleague, "id") == ["#1", "#1", "#1", "#2", "#3", "(blank)"]
  (counted, removed) =
    ("Counted in Average v for all rows", "Removed by “Remove blanks in any column”")
  merged = "Merged into Row 1, in Average v for all rows"
  expect outcomes(colleague) == [counted, counted, merged, removed, counted, removed]
  expect final_bars(colleague) == ["30"]
}

test "a column that's sent alone keeps its decimal mark and its blank rows" {
  colleague = deliver(sending(rates_table, [:average("v")]))
  expect listed_under(colleague, "v") == ["1,250", "(blank)", "2,500", "(blank)"]
  expect outcomes(colleague).map(it => it == "Removed by “Average v”") == [false, true, false, true]
  expect final_bars(colleague) == ["1.875"]
  expect colleague.is_visible("Rows as Moving Dots · Shared story")
}

test "a disguised group keeps its place, so a merge keeps the same bar" {
  tab = sending("p,team,v\nz,T,10\nz,T,20\na,T,40", [
    :group(["p"]),
    :average("v"),
    :group(["team"]),
    :merge_duplicates(["team"], :first),
  ])
  expect figures(tab) == ["a", "1", "40"] and offered(tab)[0] == "p: Keep (Disguise)"
  tab.click("Disguise p")
  expect figures(deliver(tab)) == ["#1", "1", "40"]
}

test "twelve disguised numbers stay in order" {
  lines = List.filled_by(12, row => "{12 - row},{(12 - row) * 10}")
  tab = sending("month,v\n{lines.join("\n")}", [:group(["month"]), :average("v")])
  tab.click("Disguise month")
  colleague = deliver(tab)
  expect listed_under(colleague, "month")[2] == "#10"
    and listed_under(colleague, "month")[10] == "#02"
  expect final_bars(colleague) == List.filled_by(12, bar => "{(bar + 1) * 10}")
}

test "nothing is downloaded with no column, or too long a title or note, and the dialog says why" {
  tab = sending("a,b\n1,2", [])
  expect offered(tab) == ["a: Leave out (Keep, Disguise)", "b: Leave out (Keep, Disguise)"]
  expect tab.is_visible("A story needs at least one column that's kept or disguised.")
  expect tab.is_disabled("Download") and preview(tab).is_empty()
  tab.click("Disguise b")
  expect not tab.is_disabled("Download") and preview(tab) == ["b #1"]

  (field, most) = each(("Title", 80), ("Note", 500))
  tab.paste(field, "x".repeat(most + 1))
  expect tab.is_visible(
    "The {field.lower_ascii()} has {most + 1} characters, and the most is {most}."
  )
  expect tab.is_disabled("Download") and tab.downloads().is_empty()
}

test "a table that its codes take over the limit isn't written, and the dialog says why" {
  set_time_limit(120s)
  lines = List.filled_by(1000, row => "{row},{if row == 999 { "x".repeat(1_995_000) } else { "" }}")
  tab = sending("id,memo\n{lines.join("\n")}", [:merge_duplicates([], :first)])
  tab.click("Keep memo")
  tab.click("Download")
  expect tab.is_visible("The story's table comes to more than 2 MB, counting any codes.")
  expect tab.downloads().is_empty()
  tab.click("Keep id")
  expect counts(deliver(tab))[3] == 1000
}

test "the commute example is sent as the dialog starts, with its lengths" {
  set_time_limit(120s)
  tab = open_tab("/")
  tab.press_in(css(".kind-group .edge"), "right")
  start_sending(tab)
  colleague = deliver(tab)
  expect counts(colleague) == [0, 1719, 281, 2000] and figures(colleague) == figures(tab)
  expect figures(colleague)[..3] == ["Bike", "255", "19.93"]
  expect lengths(colleague) == lengths(tab) and lengths(tab)[2] != "5.0 s"
}

test "a received story is sent on with its present clips, and without the first title" {
  tab = open_tab("/")
  open_story(tab, pay_story(note: "Mine"))
  tab.click(swap_first_two)
  start_sending(tab)
  tab.click("Keep badge")
  colleague = deliver(tab)
  expect final_bars(colleague) == ["55", "70"]
  expect colleague.is_visible("Rows as Moving Dots · Shared story")
  expect colleague.texts(css(".received .about p"))
    == ["The column badge is disguised. 1 column was left out."]
}

fn set_columns(tab: BrowserTab, clip: Str, column: Str) {
  tab.click(clip)
  add_column(tab, column)
  tab.press("escape")
}

test "the dialog remembers what's still allowed, and never a Keep that wasn't chosen" {
  tab = sending(pay_table, pay_steps)
  tab.type("Title", "Pay")
  tab.type("Note", "Draft")
  tab.click("Disguise dept")
  tab.click("Cancel")
  set_columns(tab, "Merge duplicates by badge", "phone")
  set_columns(tab, "Group by dept", "badge")
  tab.click("Average pay")
  tab.click("Delete this clip")
  start_sending(tab)
  expect tab.value("Title") == "Pay" and tab.value("Note") == "Draft"
  expect offered(tab)
    == ["badge", "phone", "dept", "pay"].map(column => "{column}: Disguise (Keep)")
}

test "the dialog starts afresh after a reload, or for another table, however that's opened" {
  tab = open_table("badge,phone,dept,pay\n1,2,3,4", pay_steps)
  paste_table(tab, pay_table)
  start_sending(tab)
  tab.type("Title", "Pay")
  tab.click("Keep phone")
  tab.click("Download")
  match each("reload", "undo", "example") {
    "reload" => tab.reload()
    "undo" => tab.click("Undo")
    else => {
      choose_from_examples(tab, "Tea tasting")
      choose_from_examples(tab, "Your table")
    }
  }

  start_sending(tab)
  expect tab.value("Title") == "" and tab.is_checked("Leave out phone")
}

test "the dialog for sixty columns fits the window, with every column in its preview" {
  set_time_limit(120s)
  names = List.filled_by(60, at => "{"W".repeat(at)}{at}")
  row = List.filled_by(60, at => "{"m".repeat(at)}1").join(",")
  tab = open_table("{names.join(",")}\n{"{row}\n".repeat(6)}", [
    :merge_duplicates([], :first),
    :group([names[59]]),
  ])
  start_sending(tab)
  tab.paste("Title", "W".repeat(80))
  tab.paste("Note", "W".repeat(500))
  expect preview(tab).size == 60
  for (width, height) in [(1440, 900), (390, 800)] {
    tab.resize(width, height)
    for part in ["html", ".sending", ".parts", ".choices", ".preview", ".preview table"] {
      expect not tab.overflows_horizontally(css(part))
    }

    (dialog, table) = (tab.bounding_box(css(".sending")), tab.bounding_box(css(".preview table")))
    expect dialog.x >= 0.0 and dialog.x + dialog.width <= F64(width)
    expect table.x + table.width <= dialog.x + dialog.width
    button = tab.bounding_box("Download")
    expect button.y + button.height <= min(dialog.y + dialog.height, F64(height))
    expect are_apart(tab.bounding_boxes(css(".choices strong, .choices label, .choices small")))
  }
}
