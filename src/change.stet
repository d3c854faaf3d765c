// A change to the vocabulary, from when it's submitted.
import json { Json }
import ./report { Totals }
import ./steps { Step }

pub data Change { author: Text, note: Text, steps: List<Step>, committed: Receipt? = none }
pub data Receipt is Json { by: Text, at: Moment, totals: Totals }
