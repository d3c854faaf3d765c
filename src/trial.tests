import ./model { Center, Choice, Paper, Rule, Step }
import ./plan { Fate }
import ./query { Join }
import ./samples { Letter, every_tag_set, plan_of, split, tag_set }
import ./simplify { simplify }
import ./syntax

// Tries one search on articles that have these tags, and are named by their positions.
fn tried(plan: Plan, query: Str, articles: [Str]) -> Trial {
  candidates = List.filled_by(articles.size, at => Candidate {
    id: "{at}",
    article: Article { title: "Refund {at}", tags: tag_set(articles[at]) },
    placed: Map(),
  })

  run(plan, candidates, [("s", Search { reader: "ann", name: "Mine", query: syntax.parse(query) })])
}

fn outcome(plan: Plan, query: Str, articles: [Str]) -> Text {
  search = tried(plan, query, articles).searches[0]
  changes = search.gained.list().map(at => " +{at}") + search.lost.list().map(at => " -{at}")
  expect search.is_affected() == not changes.is_empty()
  syntax.write(search.query) + changes.join("")
}

test "a merge widens a search for one of its tags, and narrows one that leaves it out" {
  plan = plan_of([("a", :merged("b"))])
  articles: List<Str> = ["a", "b", "a b", ""]
  expect outcome(plan, "a or b", articles) == "b"
  expect outcome(plan, "a", articles) == "b +1"
  expect outcome(plan, "not a", articles) == "not b -1"
  expect outcome(plan, "a and not b", articles) == "false -0"
}

test "a search is affected by a merge into its tag, though it isn't rewritten" {
  expect outcome(plan_of([("a", :merged("b"))]), "b", ["a", "b"]) == "b +0"
}

test "a split keeps a search's results, unless a half was already in use" {
  plan = plan_of([("t", split("l", "x", "r", "not x"))])
  expect outcome(plan, "t", ["t x", "t", "x"]) == "l or r"
  expect outcome(plan, "t", ["t x", "t", "r"]) == "l or r +2"
}

test "an article that matches neither side blocks the trial" {
  plan = plan_of([("t", split("l", "title:0", "r", "x"))])
  expect not tried(plan, "t", ["t", "t x", ""]).is_blocked()
  expect tried(plan, "t", ["t", "t"]).is_blocked()
  expect outcome(plan, "t", ["t", "t"]) == "l or r -1"
}

test "a retired tag is read in the way that changes the fewest results" {
  plan = plan_of([("old", :dropped)])
  expect outcome(plan, "x and old", ["x old", "x old", "old"]) == "x"
  expect outcome(plan, "x and old", ["x old", "x old", "x"]) == "x +2"
  expect outcome(plan, "x and old", ["x old", "x", "x"]) == "false -0"
  expect outcome(plan, "x and old", ["x old", "x"]) == "false -0"
}

test "retiring a tag that a search leaves out doesn't cost it the articles that it had" {
  plan = plan_of([("old", :dropped)])
  expect outcome(plan, "x and not old", ["x", "x old", "x old"]) == "x +1 +2"
  expect outcome(plan, "x and not old", ["x old"]) == "x +0"
  expect outcome(plan, "(x and not old) or y", ["x", "x old", "x old", "y"]) == "x or y +1 +2"
}

test "a search isn't loosened until it matches everything" {
  expect outcome(plan_of([("old", :dropped)]), "old or x", ["old", "old", "x"]) == "x -0 -1"
}

fn after_retiring(query: Str, articles: [Str]) -> Text {
  fates = "old legacy beta draft".words().map<(Text, Fate)>(tag => (tag, :dropped))
  outcome(plan_of(fates), query, articles)
}

test "up to three retired tags are read apart, however often they're named, and four alike" {
  query = "billing and old and beta and not legacy"
  expect after_retiring(query, ["billing old beta"]) == "billing"
  expect after_retiring("{query} and old", ["billing old beta"]) == "billing"
  expect after_retiring("{query} and not draft", ["billing old beta"]) == "false -0"
  expect after_retiring("x and (old or legacy or beta or draft)", ["x old"]) == "x"
}

test "merged and split tags don't count toward those three" {
  plan = plan_of([
    ("old", :dropped),
    ("legacy", :dropped),
    ("a", :merged("b")),
    ("t", split("l", "true", "r", "false")),
  ])
  expect outcome(plan, "a and t and old and not legacy", ["a t old"]) == "b and (l or r)"
}

test "reading tags apart has to keep an article, and not leave just `true`" {
  expect after_retiring("(billing and old) or legacy", ["billing old", "billing old", "legacy"])
    == "billing -2"

  // `false` would be closer, but only by losing another article.
  expect after_retiring("(x or legacy) and not old", ["x", "legacy", "x old", "x old", "", ""])
    == "x +2 +3 -1"
}

test "a tie goes to reading tags alike, then to the fewest tags, then to the first by name" {
  expect after_retiring("x and old and not legacy", ["x old", "x"]) == "false -0"
  expect after_retiring("(billing and old) or (faq and legacy)", ["billing faq old legacy"])
    == "billing or faq"
  expect after_retiring("(x and old and not beta) or (y and beta and legacy and not old)", [
    "x y old",
  ]) == "x"
  expect after_retiring("((x and old) or (y and legacy)) and not beta", ["x y old"]) == "y"
  expect after_retiring("old and ((x and legacy and not beta) or (y and beta and not legacy))", [
    "x y old legacy",
  ]) == "y"
}

test "a trial with no articles still rewrites the searches" {
  expect outcome(plan_of([("a", :merged("b"))]), "not a", []) == "not b"
}

data Clause { letters: [Letter; 2], are_negated: [Bool; 2] }

fn Clause.rule(self, join: Join) -> Rule {
  :group(join, List.filled_by<Rule>(2, i => {
    tag: Rule = :tag(@letters[i].name)
    if @are_negated[i] { :negated(tag) } else { tag }
  }))
}

// There are few articles, so that readings often tie.
test "whichever tags are retired, a search means what the model says" (
  clauses: [Clause; 4],
  join: Join,
  tagged: [[Bool; 5]; 5],
) {
  retired = each(every_tag_set()).keys()
  inner: Join = if join is :all_of { :any_of } else { :all_of }
  search: Rule = :group(join, clauses.map(clause => clause.rule(inner)))
  papers = tagged.map(has => Paper {
    words: [],
    tags: Letter.all.filter(letter => has[Int(letter)]).map<Text>(letter => letter.name),
  })

  center = Center { active: ["a", "b", "c", "d", "e"], retired: [], papers }
  steps = retired.map<Step>(tag => :retire(tag))
  next = center.after(steps, papers.map(_ => Choice { halves: :both, overrules: false }))
  expected = next.meaning_of(search, steps, center.results(search), rule => {
    syntax.write(simplify(syntax.parse(model.spelled(rule)))) == "true"
  })

  plan = plan_of(retired.map<(Text, Fate)>(tag => (tag, :dropped)))
  trial = tried(
    plan,
    model.spelled(search),
    papers.map(paper => paper.tags.join(" ")).map(tags => tags[..]),
  )
  for tags in every_tag_set() {
    expect trial.searches[0].query.matches(tags)
      == model.is_match(expected, Paper { words: [], tags: tags.keys() })
  }
}
