// Takedowns that race each other, releases, and edits to the common searches.
import tasks
import server/scenarios { anonymous, set_disk_fault, TestClient }
import ./scenes {
  common_search, new_draft, open_shop, protect, publish, scores, stamp_of, with_server,
}

with scenarios

// News is its top result until both refunds and reset are gone, and then cart is.
const query = "your deliveries"

test "two takedowns that are safe apart can't bury an answer by being sent at once" {
  with_server(() => {
    ann = open_shop()
    _ = protect(ann, query, "news", 1)
    replies =
      simulate(only: [], () => tasks.map(["refunds", "reset"], it => ann.delete("/articles/{it}")))

    first = if replies[0].status() == 200 { 0 } else { 1 }
    expect replies[first].status() == 200 and replies[first].int_at("number") == 2
    expect replies[1 - first].status() == 409 and replies[1 - first].text_at("error") == "blocked"
    expect scores(query) == "news 2017, cart 1434, {["reset 1432", "refunds 1155"][first]}"
  })
}

type Doomed = refunds | reset | news

// The first three are edits to the common searches.
type Act = add_protected | save(is_protected: Bool) | remove | release | take_down(Doomed)

// A plain model of the shop. `is_protected` is none once the listed search has been removed.
data Shop {
  is_protected: Bool?,
  has_added: Bool = false,
  has_changed: Bool = false,
  gone: List<Doomed> = [],
}

fn is_news_first(gone: [Doomed]) -> Bool {
  not gone.has(:news) and not (gone.has(:refunds) and gone.has(:reset))
}

// Returns the status that the act gets when nothing else is going on.
fn Shop.play(edit self, act: Act) -> Int {
  status = match act {
    :add_protected => {
      @has_added = true
      201
    }
    :save(is_protected) => {
      if @is_protected is none { return 404 }
      @is_protected = is_protected
      200
    }
    :remove => {
      if @is_protected is none { return 404 }
      @is_protected = none
      204
    }
    :release => if @has_changed { return 409 } else { 201 }
    :take_down(article) => {
      if @gone.has(article) { return 404 }
      buries = is_news_first(@gone) and not is_news_first(@gone + [article])
      if buries and (@has_added or @is_protected == true) { return 409 }
      @gone.push(article)
      200
    }
  }

  @has_changed = true
  status
}

// Whether the acts would get these statuses one at a time, in some order.
fn Shop.could_give(self, outcomes: [(Act, Int)]) -> Bool {
  for at, (act, status) in outcomes {
    var next = copy self
    if next.play(act) == status and next.could_give(outcomes[..at] + outcomes[at + 1..]) {
      return true
    }
  }

  outcomes.is_empty()
}

fn send(ann: TestClient, act: Act, search: Str, stamp: Str) -> Int {
  reply = match act {
    :add_protected => ann.post("/searches", common_search(query, "news", 1))
    :save(is_protected) => ann.put(search, common_search(query, "news", 1, is_protected))
    :remove => ann.delete(search)
    :release => ann.post("/releases", stamp)
    :take_down(article) => ann.delete("/articles/{article.name}")
  }

  reply.status()
}

fn race(is_protected: Bool, acts: [Act]) {
  with_server(() => {
    ann = open_shop()
    listed = ann.post("/searches", common_search(query, "news", 1, is_protected))
    search = "/searches/{listed.text_at("id")}"
    stamps = acts.map(_ => stamp_of(ann, new_draft(ann)))
    outcomes = simulate(only: [], () => tasks.map_index(acts.size, i => {
      (acts[i], send(ann, acts[i], search, stamps[i]))
    }))

    expect Shop { is_protected }.could_give(outcomes)
    for article in Doomed.all {
      expect anonymous().get("/articles/{article.name}").status()
        == if outcomes.has((:take_down(article), 200)) { 404 } else { 200 }
    }
  })
}

test "nothing that could overtake a takedown makes it fail" {
  set_time_limit(2m)
  rival = each(Act.add_protected, :save(true), :remove, :release, :take_down(:reset))
  race(false, [rival, :take_down(:news)])
}

test "whatever is sent with a takedown is answered as though one at a time" (
  is_protected: Bool,
  others: [Act; 4],
  article: Doomed,
) {
  set_time_limit(5m)
  race(is_protected, others[..] + [Act.take_down(article)])
}

test "no takedown fails for waiting, though the line takes longer than one of them may" {
  set_time_limit(2m)
  with_server(() => {
    ann = open_shop()
    ids = List.filled_by(150, n => Text("a{n}"))
    publish(ann, ids.map(id => (id[..], "Retired", "")))
    set_disk_fault(:slow(1s))
    began = Clock.now()
    numbers = tasks.map(ids, id => ann.with_timeout(10m).delete("/articles/{id}").int_at("number"))
    expect numbers.sorted() == List.filled_by(150, n => n + 3) and Clock.now() - began > 120s
  })
}
