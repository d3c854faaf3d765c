import ./article { Article }
import ./plan { Plan }
import ./samples { plan_of, split, tag_set }
import ./search { Search }
import ./syntax
import ./trial { Candidate }

// Each article is given as its id and its tags.
fn review_of(plan: Plan, articles: [(Str, Str)], queries: [Str]) -> Text {
  candidates = articles.map(((id, tags)) => Candidate {
    id,
    article: Article { title: "Paper", tags: tag_set(tags) },
    placed: Map(),
  })

  searches = List.filled_by<(Text, Search)>(queries.size, at => {
    ("{at}", Search { reader: "ann", name: "Mine", query: syntax.parse(queries[at]) })
  })

  fingerprint(trial.run(plan, candidates, searches))
}

fn merged(articles: [(Str, Str)], queries: [Str]) -> Text {
  review_of(plan_of([("a", :merged("b"))]), articles, queries)
}

test "a review covers an article that's gained or lost without being retagged" {
  query = each("a", "not a")
  expect merged([("1", "b")], [query]) != merged([("1", "b"), ("2", "b")], [query])
  expect merged([("1", "b")], [query]) != merged([("2", "b")], [query])
}

test "a review covers an affected search's text" {
  // These two are rewritten alike, and gain the same article.
  expect merged([("1", "b")], ["a"]) != merged([("1", "b")], ["a or a"])
}

test "a review covers a search whose retired tags are read apart, though it isn't affected" {
  plan = plan_of([("a", :merged("b")), ("old", :dropped), ("legacy", :dropped)])
  query = "x and (not a or old) and not legacy"

  // The article isn't retagged, gained or lost, but to keep it `x and not b` becomes `x`.
  expect review_of(plan, [], [query]) != review_of(plan, [("1", "x b")], [query])
}

test "a review covers a tag that no article or search uses" {
  plans = [
    plan_of([("a", :dropped)]),
    plan_of([("b", :dropped)]),
    plan_of([("a", :merged("b"))]),
    plan_of([("a", :merged("c"))]),
    plan_of([("a", split("b", "true", "c", "true"))]),
  ]

  expect Set.of(plans.map(plan => review_of(plan, [], []))).size == plans.size
}

test "a review leaves out what the change doesn't touch, and the order of tags and steps" {
  reviewed = merged([("1", "a x"), ("2", "b")], ["a"])
  expect merged([("0", "x"), ("1", "x a"), ("2", "b")], ["a", "a or b", "x"]) == reviewed
  expect review_of(plan_of([("a", :dropped), ("b", :dropped)]), [], [])
    == review_of(plan_of([("b", :dropped), ("a", :dropped)]), [], [])
}

test "the deepest search can be reviewed once it's split" {
  query = samples.deepest_query()
  tags = List.filled_by(16, i => "t{2 * i} ").join("") + "x"
  plan = plan_of([("t31", split("x", "true", "y", "false"))])
  expect review_of(plan, [("1", tags)], [query]) != review_of(plan, [("1", tags)], [])
}
