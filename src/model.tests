// A plain version of a change, written from SPEC.md and NOTES.md. It calls none of the service's
// code.
import json
import ./scenes/clients
import ./query { Join }
import ./samples { Letter, Shape }

// ## What's generated

// The first five are the tags that a help center starts with.
pub type Name = a | b | c | d | e | w | x | y | z

pub type Word = refund | refunds | tax

pub type Sketch = tag(Name) | word(Word) | negated(Sketch) | group(Join, List<Sketch>)

// A step's first name, and those in its list or its conditions, stand for active tags.
pub type Action =
  | merge(Name, List<Name>, Name)
  | split(Name, Name, Sketch, Name, Sketch)
  | retire(Name)

// Which halves someone chooses for an article, and whether they do so though it matches a side.
pub data Choice { halves: Halves, overrules: Bool }
pub type Halves = first | second | both

pub data Draft { letters: List<Letter>, words: List<Word> }

// ## Articles and queries

pub data Paper { words: List<Word>, tags: List<Text> }

pub fn Draft.paper(self) -> Paper {
  tags = Letter.all.filter(letter => @letters.has(letter)).map<Text>(letter => letter.name)
  Paper { words: copy @words.first_items(4), tags }
}

pub fn Paper.title(self) -> Text {
  "On: {@words.map(word => word.name.upper_ascii()).join("/")}?"
}

pub type Rule = tag(Text) | word(Word) | negated(Rule) | group(Join, List<Rule>)

pub fn is_match(rule: Rule, paper: Paper) -> Bool {
  match rule {
    :tag(tag) => paper.tags.has(tag)
    :word(word) => paper.words.has(word)
    :negated(inner) => not is_match(inner, paper)
    :group(:all_of, parts) => parts.count(part => is_match(part, paper)) == parts.size
    :group(:any_of, parts) => parts.count(part => is_match(part, paper)) > 0
  }
}

pub fn spelled(rule: Rule) -> Text {
  match rule {
    :tag(tag) => tag
    :word(word) => "title:{word.name}"
    :negated(inner) => "not {spelled(inner)}"
    :group(:all_of, []) => "true"
    :group(:any_of, []) => "false"
    :group(:all_of, parts) => "({parts.map(spelled).join(" and ")})"
    :group(:any_of, parts) => "({parts.map(spelled).join(" or ")})"
  }
}

// This and `Center.condition` cut what's generated down to fit the limits on a query.
pub fn search_of(shape: Shape, depth: Int = 3) -> Rule {
  match shape {
    :leaf(letter) => :tag(letter.name)
    _ if depth == 0 => :tag("a")
    :negated(inner) => :negated(search_of(inner, depth - 1))
    :group(join, parts) =>
      :group(join, parts.first_items(3).map(part => search_of(part, depth - 1)))
  }
}

// ## Steps

pub type Step = merge(List<Text>, Text) | split(Text, Text, Rule, Text, Rule) | retire(Text)

pub fn Step.json(self) -> Text {
  match self {
    :merge(from, into) => clients.merge(from.join(" "), into)
    :split(tag, first, if_first, second, if_second) =>
      clients.split(tag, first, spelled(if_first), second, spelled(if_second))
    :retire(tag) => clients.retire(tag)
  }
}

fn Step.sources(self) -> List<Text> {
  match self {
    :merge(from, _) => from
    :split(tag, _, _, _, _) | :retire(tag) => [tag]
  }
}

fn Step.targets(self) -> List<Text> {
  match self {
    :merge(_, into) => [into]
    :split(_, first, _, second, _) => [first, second]
    :retire(_) => []
  }
}

pub fn retired_by(steps: [Step]) -> List<Text> {
  steps.flat_map(step => step.sources().filter(tag => not step.targets().has(tag))).sorted()
}

// The `because` of a search whose query went from `before` to `after`, as JSON.
pub fn because(steps: [Step], before: Str, after: Str) -> Text {
  var causes = List<(Text, List<Text>)>()
  for step in steps {
    for tag in step.sources() {
      if step is :merge(_, into) and into == tag { continue }
      if names(before, tag) or step.targets().any(target => names(after, target)) {
        causes.push((tag, step.targets().sorted()))
      }
    }
  }

  listed =
    causes.sorted().map(((tag, into)) => json.object().put("tag", tag).put("into", into).finish())
  "[{listed.join(",")}]"
}

fn names(query: Str, tag: Str) -> Bool { query.split_in(ascii_set("() ")).any(word => word == tag) }

fn has_repeats(names: [Text]) -> Bool { Set.of(names).size < names.size }

// `halves` are separated by spaces.
pub data Placing { tag: Text, halves: Text, is_needed: Bool }
pub data Retagging { tags: List<Text>, placings: List<Placing> }

pub fn retag(steps: [Step], paper: Paper, choice: Choice) -> Retagging {
  var tags = Set<Text>(), placings = List<Placing>()
  for tag in paper.tags {
    match steps.first_where(step => step.sources().has(tag)) {
      none => tags.add(tag)
      some(:merge(_, into)) => tags.add(into)
      some(:retire(_)) => {}
      some(:split(_, first, if_first, second, if_second)) => {
        var halves = List<Text>()
        if is_match(if_first, paper) { halves.push(first) }
        if is_match(if_second, paper) { halves.push(second) }
        is_needed = halves.is_empty()
        if is_needed or choice.overrules {
          halves.clear()
          if choice.halves is :first | :both { halves.push(first) }
          if choice.halves is :second | :both { halves.push(second) }
          placings.push(Placing { tag, halves: halves.join(" "), is_needed })
        }

        tags.extend(halves)
      }
    }
  }

  Retagging { tags: tags.keys().sorted(), placings }
}

// Why a commit would be refused, if the article got this title once it had been placed and
// reviewed.
pub fn objection_to_title(steps: [Step], paper: Paper, choice: Choice, words: [Word]) -> Text? {
  reviewed = retag(steps, paper, choice)
  as_placed = steps.map<Step>(step => {
    :split(tag, first, _, second, _) = step else return step
    placing = reviewed.placings.first_where(each => each.tag == tag) else return step
    halves = placing.halves
    :split(tag, first, constant(names(halves, first)), second, constant(names(halves, second)))
  })

  retitled = retag(as_placed, Paper { ..paper, words }, choice)
  if retitled.placings.any(placing => placing.is_needed) { return "unplaced_articles" }
  if retitled.tags != reviewed.tags { "stale_review" } else { none }
}

fn constant(value: Bool) -> Rule {
  :group(if value { :all_of } else { :any_of }, [])
}

// A tag that's retired outright is read as on every article if it's `loose`, and else as on none.
fn rewritten(steps: [Step], rule: Rule, loose: [Text]) -> Rule {
  match rule {
    :tag(tag) => match steps.first_where(step => step.sources().has(tag)) {
      none => rule
      some(:retire(_)) if loose.has(tag) => :group(:all_of, [])
      some(step) => :group(:any_of, step.targets().map<Rule>(target => :tag(target)))
    }
    :word(_) => rule
    :negated(inner) => :negated(rewritten(steps, inner, loose))
    :group(join, parts) => :group(join, parts.map(part => rewritten(steps, part, loose)))
  }
}

fn has_tag(rule: Rule, wanted: Str) -> Bool {
  match rule {
    :tag(tag) => tag == wanted
    :word(_) => false
    :negated(inner) => has_tag(inner, wanted)
    :group(_, parts) => parts.any(part => has_tag(part, wanted))
  }
}

// ## The help center

// An article's id is its position.
pub data Center { active: List<Text>, retired: List<Text>, papers: List<Paper> }

fn Center.pick(self, name: Name) -> Text { @active[Int(name) % @active.size] }

fn Center.condition(self, sketch: Sketch, depth: Int = 3) -> Rule {
  match sketch {
    :tag(name) => :tag(@pick(name))
    :word(word) => :word(word)
    _ if depth == 0 => :word(:refund)
    :negated(inner) => :negated(@condition(inner, depth - 1))
    :group(join, parts) =>
      :group(join, parts.first_items(3).map(part => @condition(part, depth - 1)))
  }
}

pub fn Center.step_for(self, action: Action) -> Step {
  match action {
    :merge(one, others, into) => {
      from = [@pick(one)] + others.first_items(2).map(name => @pick(name))
      :merge(Set.of(from).keys(), into.name)
    }
    :split(tag, first, if_first, second, if_second) =>
      :split(@pick(tag), first.name, @condition(if_first), second.name, @condition(if_second))
    :retire(tag) => :retire(@pick(tag))
  }
}

// Each reason that there is to refuse these steps.
pub fn Center.objections(self, steps: [Step]) -> List<Text> {
  targets = steps.flat_map(step => step.targets())
  is_contradictory = has_repeats(steps.flat_map(step => step.sources()))
    or steps.any(step => has_repeats(step.targets()) or step.targets() == step.sources())
    or targets.any(tag => retired_by(steps).has(tag))

  var codes = List<Text>()
  if is_contradictory { codes.push("bad_steps") }
  if targets.any(tag => @retired.has(tag)) { codes.push("retired_tag") }
  codes
}

pub fn Center.after(self, steps: [Step], choices: [Choice]) -> Center {
  retired = (@retired + retired_by(steps)).sorted()
  named = Set.of(@active + steps.flat_map(step => step.targets())).keys()
  papers = List.filled_by(@papers.size, at => Paper {
    ..@papers[at],
    tags: retag(steps, @papers[at], choices[at]).tags,
  })

  Center { active: named.filter(tag => not retired.has(tag)).sorted(), retired, papers }
}

pub fn Center.results(self, rule: Rule) -> List<Text> {
  List.filled_by(@papers.size, at => at).filter(at => is_match(rule, @papers[at])).map(at => "{at}")
}

// Whether it would match an article with any of the active tags, or none.
pub fn Center.matches_everything(self, rule: Rule) -> Bool {
  subsets(@active).all(tags => is_match(rule, Paper { words: [], tags }))
}

data Attempt { loose: List<Text>, rule: Rule, found: List<Text>, distance: Int }

// What a search means once the steps have led to this center. `before` is what it used to find. The
// model doesn't simplify, so it has to be told which rules would be left as just `true`.
pub fn Center.meaning_of(
  self,
  search: Rule,
  steps: [Step],
  before: [Text],
  is_just_true: fn(Rule) -> Bool,
) -> Rule {
  dropped = retired_by(steps).filter(tag => steps.has(:retire(tag)) and has_tag(search, tag))
  attempts = subsets(dropped).map(loose => {
    rule = rewritten(steps, search, loose)
    found = @results(rule)
    Attempt { loose, rule, found, distance: distance(found, before) }
  })

  (on_none, on_all) = (attempts[0], attempts[attempts.size - 1])
  counting = attempts.filter(attempt => {
    without(before, on_none.found).any(id => attempt.found.has(id))
      and not is_just_true(attempt.rule)
  })

  alike = if counting.has(on_all) and on_all.distance < on_none.distance { on_all } else { on_none }
  if dropped.size >= 4 { return alike.rule }

  better = counting.filter(attempt => attempt.distance < alike.distance)
  (better.min_by(each => (each.distance, each.loose.size, each.loose)) else alike).rule
}

// From the empty one to the whole.
fn subsets(tags: [Text]) -> List<List<Text>> {
  List.filled_by(1 << tags.size, bits => {
    tags.filter(tag => ((bits >> (tags.find(tag) else 0)) & 1) == 1)
  })
}

pub fn without(ids: [Text], others: [Text]) -> List<Text> { ids.filter(id => not others.has(id)) }

fn distance(a: [Text], b: [Text]) -> Int { without(a, b).size + without(b, a).size }
