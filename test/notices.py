#!/usr/bin/env python3
"""Leaves 10,000 notices that each gain 10,000 articles, then more that each have 5,000 causes, and
checks what a reader is told after a restart."""
import time

from harness import ARTICLES, SEARCHES_EACH, Server, add_tags, call, commit, ids, in_parallel
from harness import join_readers, log_in_as_owner, merge, names, pages, submit, timed

ARTICLE_IDS = [f"{i:080}" for i in range(ARTICLES)]
MERGED = sorted(names("merged", 5_000))


def fill(owner):
    add_tags(owner, ["faq", "questions"] + MERGED)
    article = {"title": "Paper", "tags": ["questions"]}
    in_parallel(lambda id: call(owner, "PUT", f"/articles/{id}", article, 201), ARTICLE_IDS)
    readers, search = join_readers(), {"name": "Mine", "query": "faq"}
    in_parallel(lambda each: call(each, "POST", "/searches", search, 201), readers * SEARCHES_EACH)
    return readers


with Server() as server:
    owner = log_in_as_owner()
    reader, leaver, *_ = fill(owner)

    began = time.monotonic()
    commit(owner, [merge(["questions"], "faq")])
    assert time.monotonic() - began < 10
    server.kill_and_restart()
    first = timed(reader, "GET", "/notices")["items"]
    assert [(notice["gained"], notice["lost"]) for notice in first] == [(ARTICLES, 0)] * 100
    gained = f"/notices/{first[-1]['id']}/gained"
    timed(reader, "GET", f"{gained}?limit=1000")
    assert ids(reader, gained) == ARTICLE_IDS

    because = [{"tag": tag, "into": ["t0"]} for tag in ["faq"] + MERGED]
    change = submit(owner, [merge(MERGED + ["faq"], "t0")])
    page = timed(owner, "GET", f"{change}/trial/rewritten?limit=1000")
    assert page["next"] and [search["because"] for search in page["items"]] == [because] * 20
    timed(owner, "POST", f"{change}/commit", {"review": page["review"]})
    assert timed(reader, "GET", "/notices?limit=1000")["next"]
    listed = [notice for page in pages(reader, "/notices") for notice in page]
    assert [notice["because"] for notice in listed[:100]] == [because] * 100
    assert listed[100:] == first

    # The last of these pushes out 10,000 notices, and not the ones that gained articles.
    for i in range(4):
        commit(owner, [merge([f"t{i}"], f"t{i + 1}")])
    server.kill_and_restart()
    listed = timed(reader, "GET", "/notices?limit=1000")["items"]
    assert [notice["after"] for notice in listed[::100]] == ["t4", "t3", "t2", "t1", "faq"]
    assert listed[400:] == first

    timed(leaver, "DELETE", "/me", status=204)
    timed(reader, "DELETE", f"/notices/{first[0]['id']}", status=204)
    timed(reader, "DELETE", f"/searches/{first[1]['search']}", status=204)
    assert len(ids(reader, "/notices")) == 494 and ids(reader, gained) == ARTICLE_IDS
