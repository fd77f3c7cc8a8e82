import ./packing { Cover, pack }

test "a new table keeps the clips only if it has their columns" {
  tea = Project.of(:tea)
  expect tea.with_table("taster,tea,score\nAnn,Green,1", :guess).timeline == tea.timeline
  expect tea.with_table("score,cup,tea,taster\n1,2,Green,Ann", :guess).timeline == tea.timeline
  expect tea.with_table("taster,tea,price\nAnn,Green,1", :guess).timeline.steps().last()
    == :average("price")
  expect tea.with_table("shop,sales\nA,1", :guess).timeline.steps().last() == :average("sales")
}

test "a new table needs the column that decides which copy is kept" {
  timeline = Timeline([:merge_duplicates(["id"], :best(:highest, "updated"))])
  project = Project { source: :pasted("id,updated\nA,1"), timeline }
  expect project.with_table("updated,id\n2,B", :guess).timeline == timeline
  expect project.with_table("id,pay\nB,2", :guess).timeline.can_run_on(["id", "pay"])
}

test "clips that name no column are only kept for a table that shares one with their own" {
  own = Project { source: :pasted("a,b\n1,2"), timeline: Timeline([:merge_duplicates([], :first)]) }
  project = each(own, own.with_sample(:tea))
  expect project.with_table("b,c\n1,2", :guess).timeline == own.timeline
  expect project.with_table("tea,c\nGreen,2", :guess).timeline.steps().last() == :average("c")
}

test "a saved project whose clips don't fit its table isn't opened" {
  tea = Project.of(:tea)
  expect read_saved(json.encode(tea)) == tea
  expect read_saved(json.encode(Project { ..tea, source: :sample(:schools) })) is none
  expect read_saved(json.encode(Project { ..tea, source: :pasted("") })) is none

  set_aside = SetAside { text: "a\n1", timeline: tea.timeline }
  expect read_saved(json.encode(Project { ..tea, set_aside })) is none
}

test "a saved story is checked as its file was, whether it's open or set aside" {
  tea = Project.of(:tea)
  parcel = pack(tea.source.sheet(:guess), tea.timeline, [:disguise, :keep, :keep], Cover {})
  for (story, is_sound) in [
    (KeptStory { parcel, timeline: tea.timeline }, true),
    (KeptStory { parcel, timeline: Timeline([:average("price")]) }, false),
    (KeptStory { parcel: Parcel { ..parcel, left_out: -1 }, timeline: tea.timeline }, false),
  ] {
    project = each(tea.with_story(story), tea.with_story(story).with_sample(:tea))
    expect read_saved(json.encode(project)) == if is_sound { some(project) } else { none }
  }
}
