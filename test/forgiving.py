#!/usr/bin/env python3
# Forgiving search at its costliest. Each of the 6,000 words of the common searches is a long
# mistake, whose correction has five synonyms of its own. Each of those has 17 forms, and every
# article is full of them. Before that, one search has as many forms in the articles as it can.
import itertools, random, string
from concurrent.futures import ThreadPoolExecutor
from urllib.parse import quote
from harness import call, log_in_with_every_role, new_draft, release, start, timed

rng = random.Random(1)
stems = ["".join(it) for it in itertools.product("bcdfghjklmnpqrtvw", repeat=4)]
stems = rng.sample(stems, 30_000)
meant = ["".join(rng.choices(string.ascii_lowercase, k=13)) + "ed" for _ in range(6_000)]
mistakes = [word[:-1] + "q" for word in meant]


def put_all(bodies):
    with ThreadPoolExecutor(8) as pool:
        list(pool.map(lambda item: call("PUT", *item), bodies.items()))


def draft_articles(numbers, title):
    draft = new_draft()
    put_all(
        {
            f"{draft}/articles/a{n:04}": {
                "title": title,
                "body": " ".join(meant[n::2_000] + stems[n % 2 : 7_980 : 2]),
            }
            for n in numbers
        }
    )
    return draft


def draft_matching(draft, forms, typos, literal):
    call("PUT", f"{draft}/matching", {"forms": forms, "typos": typos, "literal": literal})
    return draft


def fill():
    for first in range(0, 2_000, 200):
        release(draft_articles(range(first, first + 200), "Help"))
    for first in range(0, 6_000, 200):
        draft = new_draft()
        put_all(
            {
                f"{draft}/synonyms/{meant[n]}": {"also": [it + "ed" for it in stems[n::6_000]]}
                for n in range(first, first + 200)
            }
        )
        release(draft)


# Its 100 words have 500 synonyms. Each of their forms is in 1,025 of the articles, which leaves a
# growing list with the most spare room.
def fill_for_one_search():
    typed = [chr(0x4E00 + n) for n in range(100)]
    bases = sorted({stem[:3] for stem in stems})[:500]
    endings = ["", "s", "e", "ed", "es", "ing", "eds", "eed", "{}ed", "eeed", "eing"]
    forms = [base + ending.format(base[-1]) for base in bases for ending in endings]
    for first in range(0, 2_000, 200):
        draft = new_draft()
        for number in range(first, first + 200):
            body = " ".join(form for n, form in enumerate(forms) if (n + number) % 80 < 41)
            call("PUT", f"{draft}/articles/a{number:04}", {"title": "Help", "body": body})
        release(draft)

    draft = draft_matching(new_draft(), True, True, [])
    for n, word in enumerate(typed):
        also = [base + "ed" for base in bases[n::100]]
        call("PUT", f"{draft}/synonyms/{quote(word)}", {"also": also})
    release(draft)
    return "q=" + quote(" ".join(typed))


server = start()
try:
    log_in_with_every_role()
    widest = timed("fill for one search", fill_for_one_search)
    assert timed("widest search", lambda: call("GET", f"/search?{widest}"))["total"] == 2_000
    assert timed("widest explain", lambda: call("GET", f"{new_draft()}/explain?{widest}"))["after"]

    timed("fill", fill)

    # Each of these characters takes 12 bytes in JSON.
    longest_words = [chr(0x20000 + n) * 200 for n in range(200)]
    release(draft_matching(new_draft(), True, True, longest_words))
    assert call("GET", "/matching")["literal"] == longest_words

    for first in range(500):
        query = " ".join(mistakes[first::500])
        search = {"query": query, "expected": "unwritten", "top": 10, "protected": True}
        call("POST", "/searches", search, 201)

    usual = timed("usual search", lambda: call("GET", f"/search?q={stems[0]}s+help"))
    assert usual["total"] == 2_000
    corrected = timed("usual mistake", lambda: call("GET", f"/search?q={mistakes[0]}+help"))
    assert corrected["corrections"] == [{"typed": mistakes[0], "used": meant[0]}]

    # A longer title costs these articles points, and the literal words change most searches' forms.
    draft = draft_articles(range(199), "a " * 100)
    draft_matching(draft, True, True, stems[:200])
    longest = "q=" + "+".join(mistakes[::500])
    most_words = "q=" + "+".join(stem + "a" for stem in stems[:33])
    assert timed("explain", lambda: call("GET", f"{draft}/explain?{longest}"))["moves"]
    previewed = timed("draft's search", lambda: call("GET", f"{draft}/search?{longest}"))
    assert len(previewed["corrections"]) == 12

    preview = timed("preview", lambda: call("GET", f"{draft}/preview"))
    assert len(preview["searches"]) == 500 and all(it["moves"] for it in preview["searches"])
    timed("release", lambda: call("POST", "/releases", preview["stamp"], 201))
    assert timed("search", lambda: call("GET", f"/search?{longest}")) == previewed
    corrected = timed("most mistakes", lambda: call("GET", f"/search?{most_words}"))
    assert len(corrected["corrections"]) == 33
    for report in preview["searches"][::50]:
        query = report["search"]["query"].replace(" ", "+")
        results = call("GET", f"/search?q={query}")["results"]
        assert [result["article"] for result in results] == report["after"]
    timed("takedown", lambda: call("DELETE", "/articles/a0000"))
finally:
    server.kill()
