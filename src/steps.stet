// A change's steps as a librarian submits them, and the plan that they make.
import error
import json { Json }
import ./plan { Fate, Half, Plan, RetiredSuccessor }
import ./query { title_prefix }
import ./refusals
import ./state { State }
import ./syntax { QueryText }
import ./tag { TagName }

pub type Step = merge(Merge) | split(Split) | retire(Retire)
pub Step is Json { tag = :member("type") }

pub data Merge { from: List<TagName>, into: TagName }
pub data Split { tag: TagName, first: SplitHalf, second: SplitHalf }
pub data SplitHalf { tag: TagName, when: QueryText }
pub data Retire { tag: TagName }

// Fails if the steps contradict each other or don't fit the vocabulary. That may have changed since
// they were submitted, so every trial starts here.
pub fn plan_for(steps: [Step], state: State) -> Plan {
  var fates = Map<Text, Fate>()
  for at, step in steps {
    for (tag, fate) in fates_of(step, "steps[{at}]", state) {
      state.require_active(tag)
      if fates.has(tag) {
        fail bad_steps(`{tag} is merged, split or retired more than once`, tag)
      }

      fates[tag] = fate
    }
  }

  for tag, _ in fates {
    for next in plan.successors(fates, tag) { state.require_not_retired(next) }
  }

  Plan(fates) catch RetiredSuccessor { tag } {
    fail bad_steps(`{tag} can't be retired by a change that merges or splits into it`, tag)
  }
}

fn fates_of(step: Step, field: Str, state: State) -> List<(Text, Fate)> {
  match step {
    :merge(Merge { from, into }) => {
      if from.all(tag => tag == into) { fail bad_steps(`nothing is merged into {tag}`, into) }
      from.map<(Text, Fate)>(tag => (tag, :merged(into)))
    }
    :split(Split { tag, first, second }) => {
      if first.tag == second.tag {
        fail bad_steps(`both halves of {tag} have the same name`, tag)
      }

      first_half = half_of(first, "{field}.first.when", state)
      second_half = half_of(second, "{field}.second.when", state)
      [(tag, :split(first_half, second_half))]
    }
    :retire(Retire { tag }) => [(tag, :dropped)]
  }
}

fn half_of(half: SplitHalf, field: Str, state: State) -> Half {
  condition = refusals.parse_query(field, half.when)
  for term in condition.terms() {
    if not term.starts_with(title_prefix) { state.require_active(term) }
  }

  Half { tag: half.tag, condition }
}

fn bad_steps(sentence: Literal, tag: Str) -> error.Error {
  refusals.about_tag(error.bad_request(code: "bad_steps"), sentence, tag)
}
