// A change's steps as a librarian submits them, and the plan that they make.
import error
import json { Json }
import ./plan { Fate, Half, Plan, RetiredSuccessor }
import ./query { title_prefix }
import ./refusals
import ./state { State }
import ./syntax { QueryText }
import ./tag { TagName }

pub type Step = merge(Merge) | split(Split) | retire(Retire)
pub Step is Json { tag = :member("type") }

pub data Merge { from: List<TagName>, into: TagName }
pub data Split { tag: TagName, first: SplitHalf, second: SplitHalf }
pub data SplitHalf { tag: TagName, when: QueryText }
pub data Retire { tag: TagName }

// Fails if the steps contradict each other or don't fit the vocabulary. That may have changed since
// they were submitted, so every trial starts here.
pub fn plan_for(steps: [Step], state: State) -> Plan {
  // The plan does what each step asks, and nothing that no step asks.
  claim if succeeds {
    every step in steps {
      every tag: Text {
        if names(step, tag) { result.fates.get(tag) is some(fate) and asks_for(step, fate) }
      }
    }
  }

  claim if succeeds {
    every tag, _ in result.fates {
      any step in steps { names(step, tag) }
    }
  }

  // It starts from active tags, and doesn't lead to a retired one.
  claim if succeeds {
    every tag, _ in result.fates { state.tags.row(tag) is some(:active) }
  }

  claim if succeeds {
    every tag, _ in result.fates {
      every next in plan.successors(result.fates, tag) {
        state.tags.row(next) is not some(:retired)
      }
    }
  }

  var fates = Map<Text, Fate>()
  for at, step in steps {
    asked = fates_of(step, "steps[{at}]", state)
    for done, (tag, fate) in asked {
      invariant every i in 0..at {
        every name: Text {
          if names(steps[i], name) { fates.get(name) is some(given) and asks_for(steps[i], given) }
        }
      }

      invariant every i in 0..done { fates.get(asked[i].0) == some(asked[i].1) }
      invariant every name, _ in fates {
        state.tags.row(name) is some(:active) and any i in 0..=at { names(steps[i], name) }
      }

      state.require_active(tag)
      if fates.has(tag) {
        fail bad_steps(`{tag} is merged, split or retired more than once`, tag)
      }

      fates[tag] = fate
    }
  }

  for tag, _ in fates {
    for next in plan.successors(fates, tag) { state.require_not_retired(next) }
  }

  Plan(fates) catch RetiredSuccessor { tag } {
    fail bad_steps(`{tag} can't be retired by a change that merges or splits into it`, tag)
  }
}

// Whether the step merges, splits or retires this tag.
spec fn names(step: Step, tag: Str) -> Bool {
  match step {
    :merge(merge) => any from in merge.from { from == tag }
    :split(split) => split.tag == tag
    :retire(retire) => retire.tag == tag
  }
}

spec fn asks_for(step: Step, fate: Fate) -> Bool {
  match step {
    :merge(merge) => fate is :merged(into) and into == merge.into
    :split(split) => fate is :split(first, second)
      and is_read_from(first, split.first)
      and is_read_from(second, split.second)
    :retire(_) => fate is :dropped
  }
}

spec fn is_read_from(half: Half, sent: SplitHalf) -> Bool {
  half.tag == sent.tag and syntax.parse(sent.when) returns condition and half.condition == condition
}

fn fates_of(step: Step, field: Str, state: State) -> List<(Text, Fate)> {
  claim if succeeds {
    every (tag, fate) in result { names(step, tag) and asks_for(step, fate) }
  }

  claim if succeeds {
    every tag: Text {
      if names(step, tag) {
        any (named, _) in result { named == tag }
      }
    }
  }

  match step {
    :merge(Merge { from, into }) => {
      if from.all(tag => tag == into) { fail bad_steps(`nothing is merged into {tag}`, into) }
      from.map<(Text, Fate)>(tag => (tag, :merged(into)))
    }
    :split(Split { tag, first, second }) => {
      if first.tag == second.tag {
        fail bad_steps(`both halves of {tag} have the same name`, tag)
      }

      first_half = half_of(first, "{field}.first.when", state)
      second_half = half_of(second, "{field}.second.when", state)
      [(tag, :split(first_half, second_half))]
    }
    :retire(Retire { tag }) => [(tag, :dropped)]
  }
}

fn half_of(half: SplitHalf, field: Str, state: State) -> Half {
  condition = refusals.parse_query(field, half.when)
  for term in condition.terms() {
    if not term.starts_with(title_prefix) { state.require_active(term) }
  }

  Half { tag: half.tag, condition }
}

fn bad_steps(sentence: Literal, tag: Str) -> error.Error {
  refusals.about_tag(error.bad_request(code: "bad_steps"), sentence, tag)
}
