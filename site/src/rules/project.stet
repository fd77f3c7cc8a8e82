// A table and its clips: everything that someone has made, and that Undo goes back through.
import json { Json }
import ./samples { Sample }
import ./timeline { Timeline }

pub type Source = sample(Sample) | pasted(text: Text)
pub Source is Json

pub fn Source.text(self) -> Text {
  match self {
    :sample(sample) => sample.text()
    :pasted(text) => text
  }
}

pub fn Source.title(self) -> Text {
  if self is :sample(sample) { sample.title } else { "Your table" }
}

pub data Project { source: Source, timeline: Timeline }
pub Project is Json

pub fn Project.of(sample: Sample) -> Project {
  Project { source: :sample(sample), timeline: Timeline(sample.steps()) }
}
