#!/usr/bin/env python3
# Whatever the limits allow has to be previewed, explained and released. Memory goes by the pairs of
# an article and a word that some search looks for, so here every article is full of different
# words, all of them looked for, and the searches and their synonyms have no word in common.
import itertools, string
from urllib.parse import quote
from harness import Server, log_in_with_every_role, timed

# Each takes three bytes. Every sixth is typed, and the next five are its synonyms.
words = [chr(0x4E00 + n) for n in range(20_000)]
words += map("".join, itertools.product(string.ascii_lowercase, repeat=3))
typed = words[:36_000:6]


def article_id(number):
    return f"{number:080}"


# A word is in 1,025 of the 2,000 articles, which leaves a growing list with the most spare room.
def body(number):
    return " ".join(word for n, word in enumerate(words[:9_680]) if (n + number) % 80 < 41)


def articles(count, title):
    return {article_id(n): {"title": title, "body": body(n)} for n in range(count)}


def fill():
    admin.publish("articles", articles(2_000, "Help"))
    synonyms = {quote(word): {"also": words[6 * n + 1 : 6 * n + 6]} for n, word in enumerate(typed)}
    admin.publish("synonyms", synonyms)
    for first in range(500):
        query = " ".join(typed[first::500])
        search = {"query": query, "expected": article_id(1_999), "top": 10, "protected": True}
        admin.call("POST", "/searches", search, 201)


with Server() as server:
    admin = log_in_with_every_role()
    timed("fill", fill)

    # A longer title costs these articles points, so every first page changes.
    draft = admin.draft("articles", articles(200, "help " * 40))
    longest = "q=" + quote(" ".join(typed[:100]))
    assert timed("explain", lambda: admin.call("GET", f"{draft}/explain?{longest}"))["moves"]
    previewed = timed("draft's search", lambda: admin.call("GET", f"{draft}/search?{longest}"))

    preview = timed("preview", lambda: admin.call("GET", f"{draft}/preview"))
    assert len(preview["searches"]) == 500 and all(it["moves"] for it in preview["searches"])
    timed("release", lambda: admin.call("POST", "/releases", preview["stamp"], 201))
    assert timed("search", lambda: admin.call("GET", f"/search?{longest}")) == previewed
    timed("takedown", lambda: admin.call("DELETE", f"/articles/{article_id(0)}"))
