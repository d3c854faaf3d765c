#!/usr/bin/env python3
"""Splits tags until a trial of the searches nearly runs out of memory. Then commits a change that
rewrites none of them but affects them all, so that its notices are over 200 MB.

It takes 2 GB of memory and 1 GB of disk, so the gate doesn't run it. Run it in an empty folder, with
PROGRAM and PORT set."""
import os
import sys

sys.path.insert(0, os.path.join(os.path.dirname(os.path.abspath(__file__)), "..", "test"))
from harness import SEARCHES_EACH, Server, add_tags, call, commit, in_parallel, join_readers
from harness import log_in_as_owner, merge, names, split

with Server() as server:
    owner = log_in_as_owner()
    groups = [names(f"group{i}", 31) for i in range(4)]
    add_tags(owner, sum(groups, ["faq", "questions"]))
    call(owner, "PUT", "/articles/a", {"title": "Paper", "tags": ["questions"]}, 201)
    readers = join_readers()
    for group in groups:
        search = {"name": "Mine", "query": " or ".join(["faq"] + group)}
        savers = readers * (SEARCHES_EACH // len(groups))
        in_parallel(lambda reader: call(reader, "POST", "/searches", search, 201), savers)

    # A group at a time, so that each commit writes under 64 MiB apart from its notices.
    for doubling in range(3):
        for i, group in enumerate(groups):
            twins = names(f"twin{doubling}-{i}", len(group))
            commit(owner, [split(tag, tag, twin, "true") for tag, twin in zip(group, twins)])
            group += twins

    commit(owner, [merge(["questions"], "faq")])
    server.kill_and_restart()
    notice = call(readers[0], "GET", "/notices")["items"][0]
    assert notice["gained"] == 1 and notice["before"] == notice["after"]
    assert len(notice["before"]) > 10_000
