// A change to the vocabulary, from when it's submitted.
import json { Json }
import ./report { Totals }
import ./steps { Step }

pub data Change { author: Text, note: Text, steps: List<Step>, committed: Receipt? = none }
pub data Receipt is Json { by: Text, at: Moment, totals: Totals }

// The names of the two halves of each tag that a change splits.
pub type Splits = Map<Text, (Text, Text)>

pub fn Change.halves(self) -> Splits {
  var halves = Splits()
  for step in @steps {
    if step is :split(split) { halves[split.tag] = (split.first.tag, split.second.tag) }
  }

  halves
}
