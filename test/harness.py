"""Starts the built server and calls it, for the scripts that try it at its limits."""
import http.client
import json
import os
import subprocess
import threading
import time
from concurrent.futures import ThreadPoolExecutor

ARTICLES, READERS, SEARCHES_EACH = 10_000, 100, 100
OWNER = {"name": "olive", "password": "olive password"}
connections = threading.local()


class Server:
    """The built server, which runs until the end of a `with` block."""

    def __enter__(self):
        self.start()
        return self

    def __exit__(self, *_):
        self.kill()

    def start(self):
        settings = {"OWNER_NAME": OWNER["name"], "OWNER_PASSWORD": OWNER["password"]}
        self.process = subprocess.Popen(
            [os.environ["PROGRAM"]],
            env=os.environ | settings,
            stdout=subprocess.PIPE,
            stderr=open("server.log", "a"),
        )
        assert self.process.stdout.readline(), "the server didn't start"
        connections.open = None

    def kill(self):
        self.process.kill()
        self.process.wait()

    def kill_and_restart(self):
        self.kill()
        self.start()

    def stop_cleanly(self):
        self.process.terminate()
        assert self.process.wait(30) == 0, "the server didn't stop cleanly"


def call(token, method, path, body=None, status=200):
    if not getattr(connections, "open", None):
        connections.open = http.client.HTTPConnection("127.0.0.1", int(os.environ["PORT"]), 120)
    headers = {"content-type": "application/json"}
    if token:
        headers["authorization"] = f"Bearer {token}"
    connections.open.request(method, path, body and json.dumps(body), headers)
    reply = connections.open.getresponse()
    text = reply.read()
    assert reply.status == status, (method, path, reply.status, text[:300])
    return json.loads(text) if text else None


def timed(token, method, path, body=None, status=200):
    began = time.monotonic()
    reply = call(token, method, path, body, status)
    print(f"{time.monotonic() - began:.2f} s  {method} {path}", flush=True)
    return reply


def in_parallel(work, items, threads=16):
    with ThreadPoolExecutor(threads) as pool:
        return list(pool.map(work, items))


def names(kind, count):
    return [f"{kind}-{i}-".ljust(40, "x") for i in range(count)]


def log_in_as_owner():
    """Returns their token."""
    return call(None, "POST", "/login", OWNER)["token"]


def join_readers():
    """Returns their tokens."""
    logins = [{"name": f"reader{i}", "password": "a long password"} for i in range(READERS)]
    return in_parallel(lambda login: call(None, "POST", "/join", login)["token"], logins, 2)


def pages(token, path):
    cursor = ""
    while cursor is not None:
        page = call(token, "GET", f"{path}?limit=1000&from={cursor}")
        yield page["items"]
        cursor = page["next"]


def ids(token, path):
    return [item["id"] for page in pages(token, path) for item in page]


def add_tags(owner, tags):
    in_parallel(lambda tag: call(owner, "POST", "/tags", {"name": tag}, 201), tags)


def merge(tags, into):
    return {"type": "merge", "from": tags, "into": into}


def split(tag, first, second, when):
    """Both halves have the same condition."""
    halves = {"first": {"tag": first, "when": when}, "second": {"tag": second, "when": when}}
    return {"type": "split", "tag": tag} | halves


def retire(tag):
    return {"type": "retire", "tag": tag}


def submit(owner, steps):
    """Returns the new change's path."""
    return "/changes/" + timed(owner, "POST", "/changes", {"steps": steps}, 201)["id"]


def commit(owner, steps):
    """Submits a change, reviews it and commits it."""
    change = submit(owner, steps)
    review = call(owner, "GET", f"{change}/trial")["review"]
    timed(owner, "POST", f"{change}/commit", {"review": review})
