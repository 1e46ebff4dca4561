#!/usr/bin/env python3
# Whatever the limits allow has to be previewed, explained and released. Memory goes by the pairs of
# an article and a word that some search looks for, so here every article is full of different
# words, all of them looked for, and the searches and their synonyms have no word in common.
import itertools, string
from concurrent.futures import ThreadPoolExecutor
from urllib.parse import quote
from harness import call, log_in_with_every_role, new_draft, release, start, timed

# Each takes three bytes. Every sixth is typed, and the next five are its synonyms.
words = [chr(0x4E00 + n) for n in range(20_000)]
words += map("".join, itertools.product(string.ascii_lowercase, repeat=3))
typed = words[:36_000:6]


def article_id(number):
    return f"{number:080}"


# A word is in 1,025 of the 2,000 articles, which leaves a growing list with the most spare room.
def body(number):
    return " ".join(word for n, word in enumerate(words[:9_680]) if (n + number) % 80 < 41)


def draft_articles(numbers, title):
    draft = new_draft()
    articles = {
        f"{draft}/articles/{article_id(n)}": {"title": title, "body": body(n)} for n in numbers
    }
    with ThreadPoolExecutor(8) as pool:
        list(pool.map(lambda item: call("PUT", *item), articles.items()))
    return draft


def fill():
    for first in range(0, 2_000, 200):
        release(draft_articles(range(first, first + 200), "Help"))
    for first in range(0, 6_000, 200):
        draft = new_draft()
        for n in range(first, first + 200):
            also = words[6 * n + 1 : 6 * n + 6]
            call("PUT", f"{draft}/synonyms/{quote(typed[n])}", {"also": also})
        release(draft)
    for first in range(500):
        query = " ".join(typed[first::500])
        search = {"query": query, "expected": article_id(1_999), "top": 10, "protected": True}
        call("POST", "/searches", search, 201)


server = start()
try:
    log_in_with_every_role()
    timed("fill", fill)

    # A longer title costs these articles points, so every first page changes.
    draft = draft_articles(range(200), "help " * 40)
    longest = "q=" + quote(" ".join(typed[:100]))
    assert timed("explain", lambda: call("GET", f"{draft}/explain?{longest}"))["moves"]
    previewed = timed("draft's search", lambda: call("GET", f"{draft}/search?{longest}"))

    preview = timed("preview", lambda: call("GET", f"{draft}/preview"))
    assert len(preview["searches"]) == 500 and all(it["moves"] for it in preview["searches"])
    timed("release", lambda: call("POST", "/releases", preview["stamp"], 201))
    assert timed("search", lambda: call("GET", f"/search?{longest}")) == previewed
    timed("takedown", lambda: call("DELETE", f"/articles/{article_id(0)}"))
finally:
    server.kill()
