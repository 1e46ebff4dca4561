#!/usr/bin/env python3
# Nothing limits how many pins list an article. Here there are so many, with such long names, that
# taking it down writes more than the store's usual 64 MiB for one change.
from urllib.parse import quote
from harness import Server, log_in_with_every_role, timed

articles = [f"{n:080}" for n in range(10)]

# Each of these characters takes four bytes.
queries = [quote(chr(0x20000 + n) * 200) for n in range(24_000)]


def fill():
    admin.publish("articles", {article: {"title": "Help", "body": ""} for article in articles})
    admin.publish("pins", {query: {"articles": articles} for query in queries})


with Server() as server:
    admin = log_in_with_every_role()
    timed("fill", fill)
    record = timed("takedown", lambda: admin.call("DELETE", f"/articles/{articles[0]}"))
    assert len(record["changed"]) == 1 + len(queries)

    timed("restart", server.restart)
    assert timed("releases", lambda: admin.call("GET", "/releases"))["releases"][0] == record
    for query in queries[::1_000]:
        results = admin.call("GET", f"/search?q={query}")["results"]
        assert [result["article"] for result in results] == articles[1:]
