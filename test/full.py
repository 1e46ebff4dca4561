#!/usr/bin/env python3
# However much writers have been allowed to draft, staff can sign in, discard a draft, lift a
# protection and take an article down, before a restart and after it.
import itertools, random, shutil, signal, string
from concurrent.futures import ThreadPoolExecutor
from harness import PASSWORD, call, log_in, log_in_with_every_role, new_draft, release, send, start
from harness import timed

rng = random.Random(1)
words = ["".join(rng.choices(string.ascii_lowercase, k=rng.randint(4, 8))) for _ in range(20_000)]
prose = [" ".join(rng.choices(words, k=3_200))[:20_000] for _ in range(200)]
short_words = ["".join(it) for it in itertools.product(string.ascii_lowercase, repeat=3)]
protection = {"query": "password", "expected": "reset", "top": 1, "protected": True}


# A new server with five articles, and one protected search.
class Shop:
    def __init__(self, memory):
        self.memory = memory

    def __enter__(self):
        self.server = start(STET_MEMORY=self.memory)
        return self

    def __exit__(self, *_):
        self.server.kill()
        self.server.wait()
        shutil.rmtree("data")

    # Returns the search's path.
    def open(self):
        log_in_with_every_role()
        call("POST", "/staff", {"name": "wes", "password": PASSWORD, "roles": ["writer"]}, 201)
        draft = new_draft()
        for article, title, body in [
            ("refunds", "Refunds", "We refund your card."),
            ("gifts", "Gift cards", "No refund."),
            ("reset", "Reset your password", "Changing it is easy."),
            ("news", "News", "Cancelled deliveries."),
            ("cart", "Your cart", "Add a new item."),
        ]:
            call("PUT", f"{draft}/articles/{article}", {"title": title, "body": body})
        release(draft)
        return "/searches/" + call("POST", "/searches", protection, 201)["id"]

    def restart(self, by):
        self.server.send_signal(by)
        self.server.wait()
        self.server = start(STET_MEMORY=self.memory)
        log_in("wes")
        log_in("admin")


# Returns the ids of the articles that weren't refused.
def save_articles(draft, bodies, at_once):
    def save(article, body):
        status, reply = send("PUT", f"{draft}/articles/{article}", {"title": "Help", "body": body})
        assert status == 200 or (status, reply["error"]) == (507, "memory"), (status, reply)
        return status == 200

    articles = [f"{draft[-8:]}-{n}" for n in range(len(bodies))]
    with ThreadPoolExecutor(at_once) as pool:
        return set(itertools.compress(articles, pool.map(save, articles, bodies)))


# Fills drafts until a save is refused, and returns what was saved in each.
def fill(bodies, at_once):
    saved = {}
    while all(len(articles) == 200 for articles in saved.values()):
        draft = new_draft()
        saved[draft] = save_articles(draft, bodies, at_once)
    return saved


# Returns how many drafts were filled.
def fill_and_recover(memory, bodies, at_once, stop):
    with Shop(memory) as shop:
        search = shop.open()
        saved = fill(bodies, at_once)
        drafts = list(saved)

        log_in("admin")
        first = call("DELETE", "/articles/gifts", key="one")
        results = call("GET", "/search?q=refund")["results"]
        assert [(it["article"], it["score"]) for it in results] == [("refunds", 2003)]

        shop.restart(stop)
        second = call("DELETE", "/articles/news", key="two")
        assert (first["number"], second["number"]) == (2, 3)
        assert call("DELETE", "/articles/gifts", key="one") == first
        assert call("DELETE", "/articles/news", key="two") == second
        assert len(call("GET", "/releases")["releases"]) == 3

        for draft, articles in saved.items():
            assert {change["name"] for change in call("GET", draft)["changes"]} == articles
        call("PUT", search, dict(protection, protected=False), key="three")
        for draft in drafts[:3]:
            call("DELETE", draft, status=204)
        assert ["/drafts/" + it["id"] for it in call("GET", "/drafts")["drafts"]] == drafts[3:]
        call("PUT", f"{drafts[-1]}/articles/tips", {"title": "Tips", "body": "Hello"})
        return len(drafts) - 1


def with_words(count):
    return [" ".join(short_words[:count])] * 200


# Most of what's drafted is published, and protected searches look for every word of it. So a
# takedown's check needs as much memory as it can.
def fill_and_take_down(memory, count):
    with Shop(memory) as shop:
        shop.open()
        typed = short_words[:count:6]
        for first in range(0, len(typed), 200):
            draft = new_draft()
            for n, word in enumerate(typed[first : first + 200], first):
                also = short_words[6 * n + 1 : 6 * n + 6]
                call("PUT", f"{draft}/synonyms/{word}", {"also": also})
            release(draft)
        for draft in list(fill(with_words(count), 8))[:-1]:
            release(draft)
        for n in range(498):
            search = dict(protection, query=" ".join(typed[n::498]), expected="unwritten")
            call("POST", "/searches", search, 201)
        call("POST", "/searches", dict(protection, query="item", expected="cart"), 201)

        call("DELETE", "/articles/gifts")
        shop.restart(signal.SIGTERM)
        timed("costly takedown", lambda: call("DELETE", "/articles/news"))

        # The first search and the last are both still checked.
        for answer in ["reset", "cart"]:
            refusal = call("DELETE", f"/articles/{answer}", status=409)
            assert [blocker["expected"] for blocker in refusal["blockers"]] == [answer]


assert timed("in turn", lambda: fill_and_recover("1G", prose, 1, signal.SIGTERM)) >= 8
assert timed("eight at once", lambda: fill_and_recover("1G", prose, 8, signal.SIGKILL)) >= 8

# An article grows most in a restart if its number of different words is just past a power of two.
for memory, count, at_once in [("256M", 1_025, 1), ("512M", 2_049, 64), ("2G", 4_097, 200)]:
    timed(memory, lambda: fill_and_recover(memory, with_words(count), at_once, signal.SIGKILL))

for count in rng.sample(range(500, 5_000), 4):
    at_once, stop = rng.choice([1, 8, 64]), rng.choice([signal.SIGTERM, signal.SIGKILL])
    timed(f"{count} words", lambda: fill_and_recover("1G", with_words(count), at_once, stop))

fill_and_take_down("1G", 4_097)
