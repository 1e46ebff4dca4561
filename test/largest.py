#!/usr/bin/env python3
# Runs the built server at its limits: 2,000 articles of 20,000 bytes, 500 protected searches of 12
# words that have 5 synonyms each, and a draft of 200 changes. Then it kills the server, and checks
# that customers get the previewed results. Last, it previews 500 searches that share no words.
import itertools, random, signal, time
from concurrent.futures import ThreadPoolExecutor
from harness import Server, log_in_with_every_role, timed

rng = random.Random(1)
vocabulary = [f"w{n}" for n in range(20_000)]
frequencies = list(itertools.accumulate(1 / (n + 10) for n in range(20_000)))
common_words = vocabulary[:300]


def words(count):
    return " ".join(rng.choices(vocabulary, cum_weights=frequencies, k=count))


def articles(count):
    return {
        f"a{n}": {"title": words(60)[:200], "body": words(7_000)[:20_000]} for n in range(count)
    }


def protect_best_answer(query):
    best = admin.call("GET", f"/search?q={query}")["results"][0]["article"]
    search = {"query": query, "expected": best, "top": 10, "protected": True}
    admin.call("POST", "/searches", search, 201)


def fill():
    admin.publish("articles", articles(2_000))
    queries = ["+".join(rng.sample(common_words, 12)) for _ in range(500)]
    admin.publish("synonyms", {it: {"also": rng.sample(common_words, 5)} for it in common_words})
    with ThreadPoolExecutor(4) as pool:
        list(pool.map(protect_best_answer, queries))


def vary_searches():
    for search in admin.call("GET", "/searches")["searches"]:
        admin.call("DELETE", f"/searches/{search['id']}", status=204)
    synonyms = {word: {"also": rng.sample(vocabulary, 5)} for word in vocabulary[:6_000]}
    admin.publish("synonyms", synonyms)
    for first in range(500):
        protect_best_answer("+".join(vocabulary[first:6_000:500]))


with Server() as server:
    admin = log_in_with_every_role()
    timed("fill", fill)

    longest = "q=" + "+".join(common_words)[:200] + "&limit=100"
    timed("usual search", lambda: admin.call("GET", "/search?q=w3+w500+w9000"))
    timed("longest search", lambda: admin.call("GET", f"/search?{longest}"))
    assert len(timed("suggest", lambda: admin.call("GET", "/suggest?q=w"))["suggestions"]) == 10

    draft = admin.draft("articles", articles(200))
    assert len(timed("show draft", lambda: admin.call("GET", draft))["changes"]) == 200
    question = f"{draft}/explain?{longest}&article=a0"
    assert timed("explain", lambda: admin.call("GET", question))["moves"]

    # Customers are served while the preview is worked out.
    with ThreadPoolExecutor(1) as pool:
        pending = pool.submit(timed, "preview", lambda: admin.call("GET", f"{draft}/preview"))
        while not pending.done():
            assert admin.call("GET", "/search?q=w3")["total"] > 0
            time.sleep(0.1)
    preview = pending.result()
    refusal = timed("refusal", lambda: admin.call("POST", "/releases", preview["stamp"], 409))
    assert refusal["blockers"] == preview["blockers"] != []

    for blocker in refusal["blockers"]:
        admin.call("DELETE", f"/searches/{blocker['search']}", status=204)
    stamp = admin.call("GET", f"{draft}/preview")["stamp"]
    previewed = admin.call("GET", f"{draft}/search?{longest}")
    timed("release", lambda: admin.call("POST", "/releases", stamp, 201))

    timed("restart", server.restart)
    assert admin.call("GET", f"/search?{longest}") == previewed
    for report in preview["searches"][::5]:
        results = admin.call("GET", f"/search?q={report['search']['query']}")["results"]
        assert [result["article"] for result in results] == report["after"]

    vary_searches()
    timed("preview and release with varied searches", lambda: admin.release(admin.new_draft()))

    assert server.stop(signal.SIGTERM) == 0
