#!/usr/bin/env python3
"""Fills the built server to its limits, reviews a change that touches every article and search,
renames them all, commits it, kills the server, checks what it kept, and shuts a reader out."""
import random

from harness import ARTICLES, READERS, SEARCHES_EACH, Server, add_tags, call, ids, in_parallel
from harness import join_readers, log_in_as_owner, merge, names, pages, retire, split, submit, timed

rng = random.Random(1)

SPLIT, MERGED, RETIRED = names("split", 80), names("merged", 200), names("retired", 200)
KEPT = SPLIT + MERGED[:4]
USED = KEPT + RETIRED[:4]
NEW_TITLE, NEW_NAME = "new " * 75, "m" * 200


def longest_query():
    """64 words, of which 32 are tags. Three are retired, each in a pair of its own, so that no
    reading leaves just `true` and all eight are run."""
    tags = rng.sample(KEPT, 29)
    tags[-1] = "not " + tags[-1]
    tags = RETIRED[:3] + tags
    return " or ".join(f"({a} and {b})" for a, b in zip(tags[:16], tags[16:]))


def fill(owner):
    tags = SPLIT + MERGED + RETIRED
    tags += names("spare", 10_000 - len(tags) - 2 * len(SPLIT) - 1)
    add_tags(owner, tags)

    def article(i):
        title = " ".join(f"{rng.randrange(1296):x}" for _ in range(100))[:300]
        return f"/articles/{i:080}", {"title": title, "tags": rng.sample(USED, 20)}

    articles = [article(i) for i in range(ARTICLES)]
    in_parallel(lambda each: call(owner, "PUT", *each, 201), articles)
    call(owner, "PUT", *article(ARTICLES), 409)

    readers = join_readers()
    searches = [
        (reader, "POST", "/searches", {"name": "n" * 200, "query": longest_query()}, 201)
        for _ in range(SEARCHES_EACH)
        for reader in readers
    ]
    in_parallel(lambda each: call(*each), searches)
    call(owner, "POST", "/searches", {"name": "one too many", "query": "true"}, 409)
    return readers


def rename_all(owner, readers):
    """Gives each article a new title, and each search a new name. Every other one is sent alone."""
    edits = [
        (owner, "PUT", f"/articles/{article['id']}", {"title": NEW_TITLE, "tags": article["tags"]})
        for page in pages(owner, "/articles")
        for article in page
    ] + [
        (reader, "PUT", f"/searches/{search['id']}", {"name": NEW_NAME, "query": search["query"]})
        for reader in readers
        for page in pages(reader, "/searches")
        for search in page
    ]
    assert len(edits) == ARTICLES + READERS * SEARCHES_EACH
    for *_, body in edits[::2]:
        del body["tags" if "title" in body else "query"]
    in_parallel(lambda each: call(*each), edits)


def steps():
    """Every article takes both halves of each split, once the whole condition has been tried."""
    condition = " or ".join(f"title:missing{i:024}" for i in range(31)) + " or true"
    halves = zip(SPLIT, names("first", len(SPLIT)), names("second", len(SPLIT)))
    splits = [split(tag, first, second, condition) for tag, first, second in halves]
    return splits + [merge(MERGED, "merged")] + [retire(tag) for tag in RETIRED]


def results(reader, search):
    return set(ids(reader, f"/searches/{search}/articles"))


with Server() as server:
    owner = log_in_as_owner()
    readers = fill(owner)
    reader = readers[0]
    change = submit(owner, steps())

    trial = timed(owner, "GET", f"{change}/trial")
    totals = trial["totals"]
    assert (totals["retagged"], totals["rewritten"], totals["unplaced"]) == (10_000, 10_000, 0)
    rename_all(owner, readers)
    assert len(timed(owner, "GET", f"{change}/trial/retagged?limit=1000")["items"]) == 1000
    affected = timed(owner, "GET", f"{change}/trial/affected?limit=1000")
    assert 0 < len(affected["items"]) < 1000 and affected["next"] == affected["items"][-1]["id"]

    own = {search["id"] for search in timed(reader, "GET", "/searches")["items"]}
    listed = next(search for search in affected["items"] if search["id"] in own)
    before = results(reader, listed["id"])
    timed(owner, "POST", f"{change}/commit", {"review": trial["review"]})

    timed(owner, "PUT", "/joining", {"open": False})
    server.kill_and_restart()
    after = results(reader, listed["id"])
    assert (sorted(after - before), sorted(before - after)) == (listed["gained"], listed["lost"])
    [notice] = timed(reader, "GET", f"/searches/{listed['id']}/notices")["items"]
    assert all(notice[field] == listed[field] for field in ["name", "before", "after", "because"])
    assert notice["name"] == NEW_NAME
    assert {each["title"] for page in pages(reader, "/articles") for each in page} == {NEW_TITLE}
    for field in ["gained", "lost"]:
        assert ids(reader, f"/notices/{notice['id']}/{field}") == listed[field]
    assert timed(reader, "GET", "/tags")["retired"] == sorted(SPLIT + MERGED + RETIRED)

    members = timed(owner, "GET", "/members?limit=1000")["items"]
    assert [member["searches"] for member in members] == [0] + [SEARCHES_EACH] * READERS
    timed(owner, "DELETE", f"/members/{listed['reader']}", status=204)
    call(owner, "POST", "/searches", {"name": "room for one", "query": "true"}, 201)
    call(reader, "GET", "/searches", status=401)
    call(None, "POST", "/join", {"name": "reader0", "password": "a long password"}, 403)

    server.stop_cleanly()
