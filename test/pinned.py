#!/usr/bin/env python3
# Nothing limits how many pins list an article. Here there are so many, with such long names, that
# taking it down writes more than the store's usual 64 MiB for one change.
from concurrent.futures import ThreadPoolExecutor
from urllib.parse import quote
from harness import call, log_in_with_every_role, new_draft, release, start, timed

articles = [f"{n:080}" for n in range(10)]

# Each of these characters takes four bytes.
queries = [quote(chr(0x20000 + n) * 200) for n in range(24_000)]


def publish(targets, body):
    draft = new_draft()
    with ThreadPoolExecutor(8) as pool:
        list(pool.map(lambda target: call("PUT", f"{draft}/{target}", body), targets))
    release(draft)


def fill():
    publish([f"articles/{it}" for it in articles], {"title": "Help", "body": ""})
    for first in range(0, len(queries), 200):
        publish([f"pins/{it}" for it in queries[first : first + 200]], {"articles": articles})


server = start()
try:
    log_in_with_every_role()
    timed("fill", fill)
    record = timed("takedown", lambda: call("DELETE", f"/articles/{articles[0]}"))
    assert len(record["changed"]) == 1 + len(queries)

    server.kill()
    server.wait()
    server = timed("restart", start)
    assert timed("releases", lambda: call("GET", "/releases"))["releases"][0] == record
    for query in queries[::1_000]:
        results = call("GET", f"/search?q={query}")["results"]
        assert [result["article"] for result in results] == articles[1:]
finally:
    server.kill()
