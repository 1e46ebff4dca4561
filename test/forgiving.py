#!/usr/bin/env python3
# Forgiving search at its costliest. Each of the 6,000 words of the common searches is a long
# mistake, whose correction has five synonyms of its own. Each of those has 17 forms, and every
# article is full of them. Before that, one search has as many forms in the articles as it can.
import itertools, random, string
from urllib.parse import quote
from harness import Server, log_in_with_every_role, timed

rng = random.Random(1)
stems = ["".join(it) for it in itertools.product("bcdfghjklmnpqrtvw", repeat=4)]
stems = rng.sample(stems, 30_000)
meant = ["".join(rng.choices(string.ascii_lowercase, k=13)) + "ed" for _ in range(6_000)]
mistakes = [word[:-1] + "q" for word in meant]


def articles(count, title):
    def body(n):
        return " ".join(meant[n::2_000] + stems[n % 2 : 7_980 : 2])

    return {f"a{n:04}": {"title": title, "body": body(n)} for n in range(count)}


def draft_matching(draft, forms, typos, literal):
    admin.call("PUT", f"{draft}/matching", {"forms": forms, "typos": typos, "literal": literal})
    return draft


def fill():
    admin.publish("articles", articles(2_000, "Help"))
    synonyms = {meant[n]: {"also": [it + "ed" for it in stems[n::6_000]]} for n in range(6_000)}
    admin.publish("synonyms", synonyms)


# Its 100 words have 500 synonyms. Each of their forms is in 1,025 of the articles, which leaves a
# growing list with the most spare room.
def fill_for_one_search():
    typed = [chr(0x4E00 + n) for n in range(100)]
    bases = sorted({stem[:3] for stem in stems})[:500]
    endings = ["", "s", "e", "ed", "es", "ing", "eds", "eed", "{}ed", "eeed", "eing"]
    forms = [base + ending.format(base[-1]) for base in bases for ending in endings]

    def body(number):
        return " ".join(form for n, form in enumerate(forms) if (n + number) % 80 < 41)

    bodies = {f"a{n:04}": {"title": "Help", "body": body(n)} for n in range(2_000)}
    admin.publish("articles", bodies)
    synonyms = {quote(typed[n]): {"also": [it + "ed" for it in bases[n::100]]} for n in range(100)}
    admin.release(draft_matching(admin.draft("synonyms", synonyms), True, True, []))
    return "q=" + quote(" ".join(typed))


with Server() as server:
    admin = log_in_with_every_role()
    widest = timed("fill for one search", fill_for_one_search)
    assert timed("widest search", lambda: admin.call("GET", f"/search?{widest}"))["total"] == 2_000
    empty = admin.new_draft()
    assert timed("widest explain", lambda: admin.call("GET", f"{empty}/explain?{widest}"))["after"]

    timed("fill", fill)

    # Each of these characters takes 12 bytes in JSON.
    longest_words = [chr(0x20000 + n) * 200 for n in range(200)]
    admin.release(draft_matching(admin.new_draft(), True, True, longest_words))
    assert admin.call("GET", "/matching")["literal"] == longest_words

    for first in range(500):
        query = " ".join(mistakes[first::500])
        search = {"query": query, "expected": "unwritten", "top": 10, "protected": True}
        admin.call("POST", "/searches", search, 201)

    usual = timed("usual search", lambda: admin.call("GET", f"/search?q={stems[0]}s+help"))
    assert usual["total"] == 2_000
    corrected = timed("usual mistake", lambda: admin.call("GET", f"/search?q={mistakes[0]}+help"))
    assert corrected["corrections"] == [{"typed": mistakes[0], "used": meant[0]}]

    # A longer title costs these articles points, and the literal words change most searches' forms.
    draft = admin.draft("articles", articles(199, "a " * 100))
    draft_matching(draft, True, True, stems[:200])
    longest = "q=" + "+".join(mistakes[::500])
    most_words = "q=" + "+".join(stem + "a" for stem in stems[:33])
    assert timed("explain", lambda: admin.call("GET", f"{draft}/explain?{longest}"))["moves"]
    previewed = timed("draft's search", lambda: admin.call("GET", f"{draft}/search?{longest}"))
    assert len(previewed["corrections"]) == 12

    preview = timed("preview", lambda: admin.call("GET", f"{draft}/preview"))
    assert len(preview["searches"]) == 500 and all(it["moves"] for it in preview["searches"])
    timed("release", lambda: admin.call("POST", "/releases", preview["stamp"], 201))
    assert timed("search", lambda: admin.call("GET", f"/search?{longest}")) == previewed
    corrected = timed("most mistakes", lambda: admin.call("GET", f"/search?{most_words}"))
    assert len(corrected["corrections"]) == 33
    for report in preview["searches"][::50]:
        query = report["search"]["query"].replace(" ", "+")
        results = admin.call("GET", f"/search?q={query}")["results"]
        assert [result["article"] for result in results] == report["after"]
    timed("takedown", lambda: admin.call("DELETE", "/articles/a0000"))
