import ./article { Article }
import ./paging { PageSize }
import ./samples { Letter, Shape, every_tag_set, plan_of }
import ./search { Search }
import ./trial { Candidate }

// An article for each set of the letters, in a change that merges a into b and retires c.
fn trial_of(shapes: [Shape]) -> Trial {
  tag_sets = every_tag_set()
  candidates = List.filled_by(tag_sets.size, at => Candidate {
    id: at.zero_pad(2),
    article: Article { title: "Paper", tags: tag_sets[at] },
    placed: Map(),
  })

  searches = List.filled_by<(Text, Search)>(shapes.size, at => {
    (at.zero_pad(6), Search { reader: "ann", name: "Mine", query: shapes[at].query() })
  })

  trial.run(plan_of([("a", :merged("b")), ("c", :dropped)]), candidates, searches)
}

// The ids on each page of the affected searches.
fn pages_of(tried: Trial, limit: PageSize, max_ids: Int) -> List<List<Text>> {
  var pages = List<List<Text>>(), from: Text = ""
  loop {
    page = page_of_searches(tried, :affected, Wanted { from, limit }, :owner, max_ids)
    pages.push(page.items.map(item => item.id))
    from = page.next else return pages
  }
}

test "a page ends once it has enough ids, and the next starts just after it" {
  // A search for a gains 8 articles, and one for d is unaffected.
  tried = trial_of([Letter.a, :d, :a, :a, :d].map<Shape>(letter => :leaf(letter)))
  expect pages_of(tried, 10, each(1, 8)) == [["000000"], ["000002"], ["000003"]]
  expect pages_of(tried, 10, each(9, 16)) == [["000000", "000002"], ["000003"]]
  expect pages_of(tried, 10, 17) == [["000000", "000002", "000003"]]
}

test "a page ends once it has enough causes, though no article is gained or lost" {
  either: Shape = :group(:any_of, [:leaf(:a), :leaf(:b)])
  page = page_of_searches(trial_of([either; 3]), :rewritten, Wanted {}, :owner, max_ids: 2)
  expect page.items.all(item => item.gained.is_empty() and item.lost.is_empty())
  expect page.items.size == 2 and page.next == "000001"
}

test "the pages list each affected search once, wherever they end" (shapes: [Shape; 8]) {
  tried = trial_of(shapes)
  affected = tried.searches.filter(search => search.is_affected()).map(search => search.id)
  for limit in [1, 3, 1000] {
    for max_ids in [1, 10, 30] {
      expect pages_of(tried, PageSize(limit), max_ids).flat_map(ids => ids) == affected
    }
  }
}
