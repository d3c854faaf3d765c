#!/usr/bin/env python3
"""Leaves 10,000 notices that each gain 10,000 articles, then more that each have 5,000 causes, and
checks what a reader is told after a restart."""
import time

from harness import ARTICLES, OWNER, SEARCHES_EACH
from harness import call, commit, ids, in_parallel, join_readers, names, pages, start, timed

ARTICLE_IDS = [f"{i:080}" for i in range(ARTICLES)]
MERGED = sorted(names("merged", 5_000))


def fill(owner):
    tags = ["faq", "questions"] + MERGED
    in_parallel(lambda tag: call(owner, "POST", "/tags", {"name": tag}, 201), tags)
    article = {"title": "Paper", "tags": ["questions"]}
    in_parallel(lambda id: call(owner, "PUT", f"/articles/{id}", article, 201), ARTICLE_IDS)
    readers, search = join_readers(), {"name": "Mine", "query": "faq"}
    in_parallel(lambda each: call(each, "POST", "/searches", search, 201), readers * SEARCHES_EACH)
    return readers


def restart(server):
    server.kill()
    server.wait()
    return start()


def rename(tag, into):
    return {"type": "merge", "from": [tag], "into": into}


server = start()
try:
    owner = call(None, "POST", "/login", OWNER)["token"]
    reader, leaver, *_ = fill(owner)

    began = time.monotonic()
    commit(owner, [rename("questions", "faq")])
    assert time.monotonic() - began < 10
    server = restart(server)
    first = timed(reader, "GET", "/notices")["items"]
    assert [(notice["gained"], notice["lost"]) for notice in first] == [(ARTICLES, 0)] * 100
    gained = f"/notices/{first[-1]['id']}/gained"
    timed(reader, "GET", f"{gained}?limit=1000")
    assert ids(reader, gained) == ARTICLE_IDS

    steps = [{"type": "merge", "from": MERGED + ["faq"], "into": "t0"}]
    because = [{"tag": tag, "into": ["t0"]} for tag in ["faq"] + MERGED]
    change = "/changes/" + call(owner, "POST", "/changes", {"steps": steps}, 201)["id"]
    page = timed(owner, "GET", f"{change}/trial/rewritten?limit=1000")
    assert page["next"] and [search["because"] for search in page["items"]] == [because] * 20
    timed(owner, "POST", f"{change}/commit", {"review": page["review"]})
    assert timed(reader, "GET", "/notices?limit=1000")["next"]
    listed = [notice for page in pages(reader, "/notices") for notice in page]
    assert [notice["because"] for notice in listed[:100]] == [because] * 100
    assert listed[100:] == first

    # The last of these pushes out 10,000 notices, and not the ones that gained articles.
    for i in range(4):
        commit(owner, [rename(f"t{i}", f"t{i + 1}")])
    server = restart(server)
    listed = timed(reader, "GET", "/notices?limit=1000")["items"]
    assert [notice["after"] for notice in listed[::100]] == ["t4", "t3", "t2", "t1", "faq"]
    assert listed[400:] == first

    timed(leaver, "DELETE", "/me", status=204)
    timed(reader, "DELETE", f"/notices/{first[0]['id']}", status=204)
    timed(reader, "DELETE", f"/searches/{first[1]['search']}", status=204)
    assert len(ids(reader, "/notices")) == 494 and ids(reader, gained) == ARTICLE_IDS
finally:
    server.kill()
