// A change to the vocabulary, from when it's submitted.
import ./steps { Step }

pub data Change { author: Text, note: Text, steps: List<Step> }
