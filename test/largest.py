#!/usr/bin/env python3
# Runs the built server at its limits: 2,000 articles of 20,000 bytes, 500 protected searches of 12
# words that have 5 synonyms each, and a draft of 200 changes. Then it kills the server, and checks
# that customers get the previewed results. Last, it previews 500 searches that share no words.
import itertools, random, signal, time
from concurrent.futures import ThreadPoolExecutor
from harness import call, log_in_with_every_role, new_draft, release, start, timed

rng = random.Random(1)
vocabulary = [f"w{n}" for n in range(20_000)]
frequencies = list(itertools.accumulate(1 / (n + 10) for n in range(20_000)))
common_words = vocabulary[:300]


def draft_articles(numbers):
    draft = new_draft()
    articles = {
        f"{draft}/articles/a{n}": {
            "title": " ".join(rng.choices(vocabulary, cum_weights=frequencies, k=60))[:200],
            "body": " ".join(rng.choices(vocabulary, cum_weights=frequencies, k=7_000))[:20_000],
        }
        for n in numbers
    }
    with ThreadPoolExecutor(8) as pool:
        list(pool.map(lambda item: call("PUT", *item), articles.items()))
    return draft


def protect_best_answer(query):
    best = call("GET", f"/search?q={query}")["results"][0]["article"]
    call("POST", "/searches", {"query": query, "expected": best, "top": 10, "protected": True}, 201)


def fill():
    for first in range(0, 2_000, 200):
        release(draft_articles(range(first, first + 200)))
    queries = ["+".join(rng.sample(common_words, 12)) for _ in range(500)]
    for words in (common_words[:200], common_words[200:]):
        draft = new_draft()
        for word in words:
            call("PUT", f"{draft}/synonyms/{word}", {"also": rng.sample(common_words, 5)})
        release(draft)
    with ThreadPoolExecutor(4) as pool:
        list(pool.map(protect_best_answer, queries))


def vary_searches():
    for search in call("GET", "/searches")["searches"]:
        call("DELETE", f"/searches/{search['id']}", status=204)
    for first in range(0, 6_000, 200):
        draft = new_draft()
        for word in vocabulary[first : first + 200]:
            call("PUT", f"{draft}/synonyms/{word}", {"also": rng.sample(vocabulary, 5)})
        release(draft)
    for first in range(500):
        protect_best_answer("+".join(vocabulary[first:6_000:500]))


server = start()
try:
    log_in_with_every_role()
    timed("fill", fill)

    longest = "q=" + "+".join(common_words)[:200] + "&limit=100"
    timed("usual search", lambda: call("GET", "/search?q=w3+w500+w9000"))
    timed("longest search", lambda: call("GET", f"/search?{longest}"))
    assert len(timed("suggest", lambda: call("GET", "/suggest?q=w"))["suggestions"]) == 10

    draft = draft_articles(range(200))
    assert len(timed("show draft", lambda: call("GET", draft))["changes"]) == 200
    assert timed("explain", lambda: call("GET", f"{draft}/explain?{longest}&article=a0"))["moves"]

    # Customers are served while the preview is worked out.
    with ThreadPoolExecutor(1) as pool:
        pending = pool.submit(timed, "preview", lambda: call("GET", f"{draft}/preview"))
        while not pending.done():
            assert call("GET", "/search?q=w3")["total"] > 0
            time.sleep(0.1)
    preview = pending.result()
    refusal = timed("refusal", lambda: call("POST", "/releases", preview["stamp"], 409))
    assert refusal["blockers"] == preview["blockers"] != []

    for blocker in refusal["blockers"]:
        call("DELETE", f"/searches/{blocker['search']}", status=204)
    stamp = call("GET", f"{draft}/preview")["stamp"]
    previewed = call("GET", f"{draft}/search?{longest}")
    timed("release", lambda: call("POST", "/releases", stamp, 201))

    server.kill()
    server.wait()
    server = timed("restart", start)
    assert call("GET", f"/search?{longest}") == previewed
    for report in preview["searches"][::5]:
        results = call("GET", f"/search?q={report['search']['query']}")["results"]
        assert [result["article"] for result in results] == report["after"]

    vary_searches()
    timed("preview and release with varied searches", lambda: release(new_draft()))

    server.send_signal(signal.SIGTERM)
    assert server.wait(30) == 0
finally:
    server.kill()
