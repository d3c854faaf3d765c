#!/usr/bin/env python3
"""Places 10,000 articles in each of 20 splits, has two commits rename the split tags, and revises
the change.

It takes over a minute, so the gate doesn't run it. Run it in an empty folder, with PROGRAM and PORT
set."""
import os
import sys

sys.path.insert(0, os.path.join(os.path.dirname(os.path.abspath(__file__)), "..", "test"))
from harness import ARTICLES, Server, add_tags, call, commit, in_parallel, log_in_as_owner, merge
from harness import names, pages, split, submit, timed

SPLITS = 20
OLD, BETWEEN, NEW, LEFT, RIGHT = (names(kind, SPLITS) for kind in ["old", "mid", "new", "l", "r"])
ARTICLE_IDS = [f"{i:080}" for i in range(ARTICLES)]


def splits(tags, firsts, seconds):
    return [split(tag, first, second, "false") for tag, first, second in zip(tags, firsts, seconds)]


def renames(tags, successors):
    return [merge([tag], into) for tag, into in zip(tags, successors)]


def fill(owner):
    """Each article is placed in every split's left half. Returns the change."""
    add_tags(owner, OLD)
    change = submit(owner, splits(OLD, LEFT, RIGHT))

    def add_article(id):
        call(owner, "PUT", f"/articles/{id}", {"title": "Paper", "tags": OLD}, 201)
        for tag, half in zip(OLD, LEFT):
            call(owner, "PUT", f"{change}/placements/{id}/{tag}", {"into": [half]}, 204)

    in_parallel(add_article, ARTICLE_IDS)
    return change


def check_placements(owner, change, tags, halves):
    into = {tag: [half] for tag, half in zip(tags, halves)}
    listed = [item for page in pages(owner, f"{change}/placements") for item in page]
    assert listed == [{"article": id, "into": into} for id in ARTICLE_IDS]


with Server() as server:
    owner = log_in_as_owner()
    change = fill(owner)
    commit(owner, renames(OLD, BETWEEN))
    commit(owner, renames(BETWEEN, NEW))

    timed(owner, "PUT", change, {"steps": splits(NEW, RIGHT, LEFT)})
    check_placements(owner, change, NEW, LEFT)

    steps = splits(NEW, LEFT[:-1] + ["corrected"], RIGHT)
    refused = timed(owner, "PUT", change, {"steps": steps}, 409)
    assert refused["error"] == "placements_lost" and str(ARTICLES) in refused["message"].split()
    timed(owner, "PUT", change, {"steps": steps, "drop_placements": True})
    server.kill_and_restart()
    check_placements(owner, change, NEW[:-1], LEFT)
    assert timed(owner, "GET", f"{change}/trial")["totals"]["unplaced"] == ARTICLES
