#!/usr/bin/env python3
# Takedowns in a large help center, while other staff are busy too. Other scripts run beside this
# one, so it compares the server's processor time with that of a takedown alone, and not the clock's.
import itertools, os, random, threading
from concurrent.futures import ThreadPoolExecutor, as_completed
from contextlib import contextmanager
from harness import Server, log_in_with_every_role, timed

rng = random.Random(1)
vocabulary = [f"w{n}" for n in range(8_000)]
frequencies = list(itertools.accumulate(1 / n for n in range(1, 8_001)))
articles = [f"a{n}" for n in range(2_000)]


def words(count):
    return " ".join(rng.choices(vocabulary, cum_weights=frequencies, k=count))


# Returns the path and the body of each common search. Only the first isn't protected.
def fill():
    admin.publish("articles", {it: {"title": words(5), "body": words(500)} for it in articles})
    searches = []
    for n in range(500):
        query = words(4)
        best = admin.call("GET", "/search?q=" + query.replace(" ", "+"))["results"][0]["article"]
        search = {"query": query, "expected": best, "top": 10, "protected": n > 0}
        searches.append(("/searches/" + admin.call("POST", "/searches", search, 201)["id"], search))
    return searches


def take_down(article, status=200):
    return admin.call("DELETE", f"/articles/{article}", status=status)


def processor_time():
    with open(f"/proc/{server.process.pid}/stat") as stat:
        in_program, in_kernel = stat.read().rpartition(")")[2].split()[11:13]
    return (int(in_program) + int(in_kernel)) / os.sysconf("SC_CLK_TCK")


def cost(name, action):
    began = processor_time()
    timed(name, action)
    return processor_time() - began


# Repeats `action` ten times a second, until the block ends.
@contextmanager
def meanwhile(action):
    is_over = threading.Event()

    def repeat():
        while not is_over.wait(0.1):
            action()

    with ThreadPoolExecutor(1) as pool:
        repeating = pool.submit(repeat)
        try:
            yield
        finally:
            is_over.set()
        repeating.result()


def take_down_together(batch):
    last = admin.call("GET", "/releases")["releases"][0]["number"]
    with ThreadPoolExecutor(len(batch)) as pool:
        pending = [pool.submit(take_down, article) for article in batch]
        next(as_completed(pending))

        # Neither a customer nor a lead waits for them all.
        assert admin.call("GET", "/search?q=w3")["total"] > 0
        admin.call("PUT", *searches[0])
        assert sum(it.done() for it in pending) < len(batch) / 2

    records = sorted((it.result() for it in pending), key=lambda record: -record["number"])
    assert [record["number"] for record in records] == list(range(last + len(batch), last, -1))
    assert admin.call("GET", f"/releases?limit={len(batch)}")["releases"] == records
    for article in batch:
        admin.call("GET", f"/articles/{article}", status=404)


with Server() as server:
    admin = log_in_with_every_role()
    searches = timed("fill", fill)
    expected = {search["expected"] for _, search in searches}
    spares = (article for article in articles if article not in expected)
    alone = cost("10 in turn", lambda: [take_down(next(spares)) for _ in range(10)]) / 10

    batch = list(itertools.islice(spares, 100))
    assert cost("100 together", lambda: take_down_together(batch)) < 2 * 100 * alone

    with meanwhile(lambda: admin.call("PUT", *searches[0])):
        assert cost("among saves", lambda: take_down(next(spares))) < 4 * alone

    (path, search), tops = searches[1], itertools.cycle([9, 10])
    with meanwhile(lambda: admin.call("PUT", path, dict(search, top=next(tops)))):
        assert cost("among edits", lambda: take_down(next(spares))) < 4 * alone
        refusal = timed("refusal among edits", lambda: take_down(search["expected"], 409))
        assert refusal["error"] == "blocked"
