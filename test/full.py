#!/usr/bin/env python3
# However much writers have been allowed to draft, staff can sign in, discard a draft, lift a
# protection and take an article down, before a restart and after it.
import itertools, random, signal, string
from harness import PASSWORD, Server, log_in, log_in_with_every_role, timed

rng = random.Random(1)
words = ["".join(rng.choices(string.ascii_lowercase, k=rng.randint(4, 8))) for _ in range(20_000)]
prose = [" ".join(rng.choices(words, k=3_200))[:20_000] for _ in range(200)]
short_words = ["".join(it) for it in itertools.product(string.ascii_lowercase, repeat=3)]
protection = {"query": "password", "expected": "reset", "top": 1, "protected": True}


# Publishes five articles, and protects one search. Returns the search's path.
def open_shop(admin):
    admin.call("POST", "/staff", {"name": "wes", "password": PASSWORD, "roles": ["writer"]}, 201)
    articles = {
        "refunds": {"title": "Refunds", "body": "We refund your card."},
        "gifts": {"title": "Gift cards", "body": "No refund."},
        "reset": {"title": "Reset your password", "body": "Changing it is easy."},
        "news": {"title": "News", "body": "Cancelled deliveries."},
        "cart": {"title": "Your cart", "body": "Add a new item."},
    }
    admin.publish("articles", articles)
    return "/searches/" + admin.call("POST", "/searches", protection, 201)["id"]


# Returns the ids of the articles that weren't refused.
def save_articles(writer, draft, bodies, at_once):
    articles = {f"{draft[-8:]}-{n}": {"title": "Help", "body": it} for n, it in enumerate(bodies)}
    outcomes = writer.try_saving(draft, "articles", articles, at_once)
    for status, reply in outcomes.values():
        assert status == 200 or (status, reply["error"]) == (507, "memory"), (status, reply)
    return {article for article, (status, _) in outcomes.items() if status == 200}


# Fills drafts until a save is refused, and returns what was saved in each.
def fill(writer, bodies, at_once):
    saved = {}
    while all(len(articles) == 200 for articles in saved.values()):
        draft = writer.new_draft()
        saved[draft] = save_articles(writer, draft, bodies, at_once)
    return saved


# Both a plain writer and the admin have to get back in. Returns the admin.
def restart_and_log_in(server, by):
    server.restart(by)
    log_in("wes")
    return log_in("admin")


# Returns how many drafts were filled.
def fill_and_recover(memory, bodies, at_once, stop):
    with Server(STET_MEMORY=memory) as server:
        admin = log_in_with_every_role()
        search = open_shop(admin)
        saved = fill(admin, bodies, at_once)
        drafts = list(saved)

        admin = log_in("admin")
        first = admin.call("DELETE", "/articles/gifts", key="one")
        results = admin.call("GET", "/search?q=refund")["results"]
        assert [(it["article"], it["score"]) for it in results] == [("refunds", 2003)]

        admin = restart_and_log_in(server, stop)
        second = admin.call("DELETE", "/articles/news", key="two")
        assert (first["number"], second["number"]) == (2, 3)
        assert admin.call("DELETE", "/articles/gifts", key="one") == first
        assert admin.call("DELETE", "/articles/news", key="two") == second
        assert len(admin.call("GET", "/releases")["releases"]) == 3

        for draft, articles in saved.items():
            assert {change["name"] for change in admin.call("GET", draft)["changes"]} == articles
        admin.call("PUT", search, dict(protection, protected=False), key="three")
        for draft in drafts[:3]:
            admin.call("DELETE", draft, status=204)
        left = admin.call("GET", "/drafts")["drafts"]
        assert ["/drafts/" + it["id"] for it in left] == drafts[3:]
        admin.call("PUT", f"{drafts[-1]}/articles/tips", {"title": "Tips", "body": "Hello"})
        return len(drafts) - 1


def with_words(count):
    return [" ".join(short_words[:count])] * 200


# Most of what's drafted is published, and protected searches look for every word of it. So a
# takedown's check needs as much memory as it can.
def fill_and_take_down(memory, count):
    with Server(STET_MEMORY=memory) as server:
        admin = log_in_with_every_role()
        open_shop(admin)
        typed = short_words[:count:6]
        synonyms = {it: {"also": short_words[6 * n + 1 : 6 * n + 6]} for n, it in enumerate(typed)}
        admin.publish("synonyms", synonyms)
        for draft in list(fill(admin, with_words(count), 8))[:-1]:
            admin.release(draft)
        for n in range(498):
            search = dict(protection, query=" ".join(typed[n::498]), expected="unwritten")
            admin.call("POST", "/searches", search, 201)
        admin.call("POST", "/searches", dict(protection, query="item", expected="cart"), 201)

        admin.call("DELETE", "/articles/gifts")
        admin = restart_and_log_in(server, signal.SIGTERM)
        timed("costly takedown", lambda: admin.call("DELETE", "/articles/news"))

        # The first search and the last are both still checked.
        for answer in ["reset", "cart"]:
            refusal = admin.call("DELETE", f"/articles/{answer}", status=409)
            assert [blocker["expected"] for blocker in refusal["blockers"]] == [answer]


assert timed("in turn", lambda: fill_and_recover("1G", prose, 1, signal.SIGTERM)) >= 8
assert timed("eight at once", lambda: fill_and_recover("1G", prose, 8, signal.SIGKILL)) >= 8

# An article grows most in a restart if its number of different words is just past a power of two.
for memory, count, at_once in [("256M", 1_025, 1), ("512M", 2_049, 64), ("2G", 4_097, 200)]:
    timed(memory, lambda: fill_and_recover(memory, with_words(count), at_once, signal.SIGKILL))

for count in rng.sample(range(500, 5_000), 4):
    at_once, stop = rng.choice([1, 8, 64]), rng.choice([signal.SIGTERM, signal.SIGKILL])
    timed(f"{count} words", lambda: fill_and_recover("1G", with_words(count), at_once, stop))

fill_and_take_down("1G", 4_097)
