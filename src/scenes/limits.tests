// Articles and searches that are at their limits, or that a split has taken past them.
import json
import server/scenarios { kill, start }
import ../samples
import ./clients {
  add_tags, commit, everything, log_in_as_owner, put_article, review, save_search, search_body,
  split, submit, texts_at, with_server,
}

with scenarios

test "the deepest search survives a split and a restart" {
  with_server(() => {
    olive = log_in_as_owner()
    add_tags(olive, List.filled_by(32, i => "t{i}").join(" "))
    search = save_search(olive, samples.deepest_query())
    change = submit(olive, [split("t31", "x", "true", "y", "false")])
    expect commit(olive, change, review(olive, change)).status() == 200

    kill()
    start([])
    expect olive.get("/searches/{search}").text_at("query").contains("t30 and (x or y)")
  })
}

test "a deep search can be saved again as it's shown" {
  with_server(() => {
    olive = log_in_as_owner()
    add_tags(olive, "a b")
    search = save_search(olive, "a or b and (".repeat(6) + "a or b and a" + ")".repeat(6))
    shown = olive.get("/searches/{search}").text_at("query")
    expect olive.post("/searches", search_body(shown)).status() == 201
  })
}

test "an article and a search that a split takes past their limits can still be renamed" {
  with_server(() => {
    olive = log_in_as_owner()
    tags = List.filled_by(32, i => "t{i}")
    add_tags(olive, tags.join(" "))
    _ = put_article(olive, "pay", "Paying", tags[..20].join(" "))
    search = "/searches/" + save_search(olive, tags.join(" or "))
    change = submit(olive, [split("t0", "x", "true", "y", "true")])
    expect commit(olive, change, review(olive, change)).status() == 200

    held = texts_at(olive.get("/articles/pay"), "tags").join(" ")
    expect put_article(olive, "pay", "How to pay", held).status() == 200
    query = olive.get(search).text_at("query")
    renamed = json.object().put("name", "Money").put("query", query).finish()
    expect olive.put(search, renamed).status() == 200

    // Nobody can take them further past by hand, or start another that's as large.
    expect put_article(olive, "pay", "Paying", "{held} t31").text_at("field") == "tags"
    expect put_article(olive, "copy", "Paying", held).text_at("field") == "tags"
    expect olive.put(search, search_body("{query} or t31")).text_at("field") == "query"
    expect olive.post("/searches", renamed).text_at("field") == "query"
    expect olive.put(search, search_body("x" + " ".repeat(2000))).text_at("field") == "query"
  })
}

type TagSize = Int where 4 <= it <= 40
type TagCount = Int where 1 <= it <= 32

test "whatever commits leave can be sent back as it's shown, and is then the same" (
  size: TagSize,
  split_counts: [TagCount; 2],
) {
  set_time_limit(120s)
  with_server(() => {
    olive = log_in_as_owner()
    tags = List.filled_by(32, i => "t{i}".pad_end(size, '-'))
    add_tags(olive, tags.join(" "))
    _ = put_article(olive, "pay", "Paying", tags[..20].join(" "))
    search = "/searches/" + save_search(olive, "not " + tags.join(" and "))
    for round, count in split_counts {
      change = submit(olive, List.filled_by(count, i => {
        split(tags[i], tags[i], "true", "{round}-{i}".pad_end(size, '-'), "true")
      }))

      expect commit(olive, change, review(olive, change)).status() == 200

      (before, held) = (everything(olive), texts_at(olive.get("/articles/pay"), "tags"))
      expect put_article(olive, "pay", "Paying", held.join(" ")).status() == 200
      expect olive.put(search, search_body(olive.get(search).text_at("query"))).status() == 200
      expect everything(olive) == before
    }
  })
}
