import ./packing { Cover, pack }
import ./step { Step, highest }

fn on_sample(sample: Sample) -> Project { Project(Work.of_sample(sample)) }

fn on_table(text: Str, step: Step) -> Project {
  Project(Work { source: :pasted(text), timeline: Timeline([step]) })
}

fn clips_for(project: Project, text: Str) -> Timeline {
  project.with_table(text, :guess).current.timeline
}

test "a new table keeps the clips only if it has their columns" {
  tea = on_sample(:tea)
  expect clips_for(tea, "taster,tea,score\nAnn,Green,1") == tea.current.timeline
  expect clips_for(tea, "score,cup,tea,taster\n1,2,Green,Ann") == tea.current.timeline
  expect clips_for(tea, "taster,tea,price\nAnn,Green,1").steps().last() == :average("price")
  expect clips_for(tea, "shop,sales\nA,1").steps().last() == :average("sales")
}

test "a new table needs the column that decides which copy is kept" {
  project = on_table("id,updated\nA,1", highest("id", "updated"))
  expect clips_for(project, "updated,id\n2,B") == project.current.timeline
  expect clips_for(project, "id,pay\nB,2").can_run_on(["id", "pay"])
}

test "clips that name no column are only kept for a table that shares one with their own" {
  own = on_table("a,b\n1,2", :merge_duplicates([], :first))
  project = each(own, own.opening(Work.of_sample(:tea)))
  expect clips_for(project, "b,c\n1,2") == own.current.timeline
  expect clips_for(project, "tea,c\nGreen,2").steps().last() == :average("c")
}

test "a saved project whose clips don't fit its table isn't opened" {
  tea = Work.of_sample(:tea)
  expect read_saved(json.encode(Project(tea))) == Project(tea)
  expect read_saved(json.encode(Project(Work { ..tea, source: :sample(:schools) }))) is none
  expect read_saved(json.encode(Project(Work { ..tea, source: :pasted("") }))) is none

  misfit = Project(Work { ..tea, source: :pasted("a\n1") })
  expect read_saved(json.encode(misfit.opening(tea))) is none
}

test "a saved parcel is checked as its file was, whether it's open or set aside" {
  tea = Work.of_sample(:tea)
  parcel = pack(tea.source.sheet(:guess), tea.timeline, [:disguise, :keep, :keep], Cover {})
  for (work, is_sound) in [
    (Work.of_parcel(parcel), true),
    (Work { ..Work.of_parcel(parcel), timeline: Timeline([:average("price")]) }, false),
    (Work.of_parcel(Parcel { ..parcel, left_out: -1 }), false),
  ] {
    project = each(Project(work), Project(work).opening(tea))
    expect read_saved(json.encode(project)) == if is_sound { some(project) } else { none }
  }
}

test "a table that's set aside is saved as it always has been, and is read back with its mark" {
  own = Work { source: :pasted("a\n1"), mark: :comma, timeline: Timeline([]) }
  project = Project(own).opening(Work { source: :sample(:tea), timeline: Timeline([]) })
  saved = `{"source":{"sample":"tea"},"mark":"guess","timeline":{"clips":[]},"set_aside":{"text":"a\n1","mark":"comma","timeline":{"clips":[]}}}`
  expect json.encode(project) == saved and read_saved(saved) == project
}
