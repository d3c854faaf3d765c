// What a change does to each tag, and so to each article. All of it happens at once.
import ./placement { Placements }
import ./query { Query, holds }

// One side of a split: the tag that an article takes if it matches the condition.
pub data Half { tag: Text, condition: Query }

pub type Fate = merged(Text) | split(Half, Half) | dropped

// The tags that may stand in this one's place. A tag that has no fate stays as it is.
pub fn successors(fates: Map<Text, Fate>, tag: Str) -> List<Text> {
  match fates.get(tag) {
    none => [tag]
    some(:merged(into)) => [into]
    some(:split(first, second)) => [first.tag, second.tag]
    some(:dropped) => []
  }
}

pub type Plan { pub readonly fates: Map<Text, Fate> }
  // Nothing is merged or split into a tag that's retired too.
  claim every tag, _ in @fates {
    every next in successors(@fates, tag) { successors(@fates, next).has(next) }
  }

pub data RetiredSuccessor { tag: Text }

pub fn Plan.new(take fates: Map<Text, Fate>) -> Plan {
  claim if succeeds { identical(result.fates, old fates) }

  for tag, _ in fates {
    for next in successors(fates, tag) {
      if not successors(fates, next).has(next) { fail RetiredSuccessor { tag: next } }
    }
  }

  Plan { fates }
}

// A tag outlives a merge into itself, and a split of which it's one half.
pub fn Plan.retires(self, tag: Str) -> Bool {
  claim result == match @fates.get(tag) {
    none => false
    some(:merged(into)) => into != tag
    some(:split(first, second)) => first.tag != tag and second.tag != tag
    some(:dropped) => true
  }

  not successors(@fates, tag).has(tag)
}

pub fn Plan.retired_tags(self) -> List<Text> {
  claim every tag: Text { result.has(tag) == @retires(tag) }

  @fates.keys().filter(tag => @retires(tag)).sorted()
}

// Whether something is merged or split into this tag.
pub spec fn is_target(plan: Plan, tag: Str) -> Bool {
  any _, fate in plan.fates {
    match fate {
      :merged(into) => tag == into
      :split(first, second) => tag == first.tag or tag == second.tag
      :dropped => false
    }
  }
}

pub fn Plan.targets(self) -> List<Text> {
  claim every tag: Text { result.has(tag) == is_target(self, tag) }

  Set.of(@fates.keys().flat_map(tag => successors(@fates, tag))).keys().sorted()
}

// `unplaced` has each split tag for which the article has neither half.
pub data Retagged { tags: Set<Text>, unplaced: List<Text> }

// Whether an article that has `tag` is given `next` for it. `terms` is what conditions see of it.
pub spec fn gives(plan: Plan, tag: Str, next: Str, terms: Set<Text>, placed: Placements) -> Bool {
  match plan.fates.get(tag) {
    none => next == tag
    some(:merged(into)) => next == into
    some(:dropped) => false
    some(:split(first, second)) => match placed.get(tag) {
      some(:first) => next == first.tag
      some(:second) => next == second.tag
      some(:both) => next == first.tag or next == second.tag
      none => (next == first.tag and holds(first.condition, terms))
        or (next == second.tag and holds(second.condition, terms))
    }
  }
}

// Whether an article that has `tag` matches neither side of its split, and hasn't been placed.
pub spec fn needs_placing(plan: Plan, tag: Str, terms: Set<Text>, placed: Placements) -> Bool {
  plan.fates.get(tag) is some(:split(first, second))
    and not holds(first.condition, terms)
    and not holds(second.condition, terms)
    and not placed.has(tag)
}

pub fn Plan.retag(self, tags: Set<Text>, terms: Set<Text>, placed: Placements) -> Retagged {
  claim every next: Text {
    result.tags.has(next) == any tag in tags { gives(self, tag, next, terms, placed) }
  }

  claim every tag: Text {
    result.unplaced.has(tag) == (tags.has(tag) and needs_placing(self, tag, terms, placed))
  }

  // No retired tag survives.
  claim every tag in result.tags { not @retires(tag) }

  // Only retiring a tag outright can lose it without a trace.
  claim every tag in tags {
    @fates.get(tag) is some(:dropped)
      or result.unplaced.has(tag)
      or any next in successors(@fates, tag) { result.tags.has(next) }
  }

  var retagged = Retagged { tags: Set(), unplaced: [] }
  for tag in tags {
    given = @given_for(tag, terms, placed)
    if given.is_empty() and @fates.get(tag) is some(:split(_, _)) { retagged.unplaced.push(tag) }
    retagged.tags.extend(given)
  }

  retagged
}

fn Plan.given_for(self, tag: Str, terms: Set<Text>, placed: Placements) -> List<Text> {
  claim every next: Text { result.has(next) == gives(self, tag, next, terms, placed) }

  some(:split(first, second)) = @fates.get(tag) else return successors(@fates, tag)
  (takes_first, takes_second) = match placed.get(tag) {
    some(side) => (side is not :second, side is not :first)
    none => (first.condition.matches(terms), second.condition.matches(terms))
  }

  var given = List<Text>()
  if takes_first { given.push(first.tag) }
  if takes_second { given.push(second.tag) }
  given
}
