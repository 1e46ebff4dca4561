// These tests break each rule in `State.rules` on purpose. The routes never do, so nothing else
// would notice if a rule were weakened or removed.
import ./changes { Kind }
import ./collection { Article }
import ./matching { Matching }

const tax = Target { kind: :articles, name: "tax" }

// Each role has a member of that name.
fn sample_state() -> State {
  var state = State {}
  for role in Role.all { state.roles.put(role.name, [role]) }
  state.drafts.put("d", Draft { name: "Spring" })
  state
}

fn is_allowed(before: State, member: Str, make_edit: fn(edit State)) -> Bool {
  var after = copy before
  var tx = saved_state.fake_tx(member, Moment.epoch(), if member == "admin" { 1 } else { 0 })
  make_edit(edit after)
  saved_state.run_rules(before, after, edit tx)
  tx.broken_rule is none
}

fn who_may(make_edit: fn(edit State)) -> List<Str> {
  ["admin", "writer", "lead", "editor", ""].filter(
    member => is_allowed(sample_state(), member, make_edit)
  )
}

test "only an admin changes roles" {
  expect who_may(state => state.roles.put("writer", [:editor])) == ["admin"]
  expect who_may(state => state.roles.remove("lead")) == ["admin"]
}

fn draft_removal(edit state: State, revision: Int) {
  state.drafts.put("d", Draft { name: "Spring", revision })
  state.changes.put(tax.key_in("d"), Drafted { change: :remove_article("tax"), based_on: 0 })
}

test "only a writer changes a draft" {
  expect who_may(state => draft_removal(edit state, 1)) == ["writer"]
  expect who_may(state => state.remove_draft("d")) == ["writer"]
}

test "an edit gives its draft a new revision" {
  expect who_may(state => draft_removal(edit state, 0)).is_empty()
  expect who_may(state => state.drafts.put("d", Draft { name: "Spring", revision: -1 })).is_empty()
}

test "only a release changes what's published" {
  expect who_may(state => state.published.articles.put("tax", Frozen.of(Article("Tax", ""))))
    .is_empty()
  expect who_may(state => state.published.synonyms.put("tax", ["vat"])).is_empty()
  expect who_may(state => state.published.pins.put("tax", ["tax"])).is_empty()
  expect who_may(state => state.published.settings.put("all", Frozen.of(Matching.exact())))
    .is_empty()
  expect who_may(state => state.changed_in.put(tax.key(), 1)).is_empty()
}

fn approval_for(state: State) -> Approval {
  stamp = state.stamp("d") else panic("the draft is missing")
  :approved(approval) = verdicts.judge_release(state, stamp) else panic("the draft is refused")
  approval
}

test "only an editor releases" {
  expect who_may(state => {
    expect state.release_draft(approval_for(state), "Ed", Moment.epoch()) is not none
  }) == ["editor"]

  expect who_may(state => state.last_release -= 1).is_empty()
}

fn state_with_fees() -> State {
  var state = sample_state()
  state.published.articles.put("fees", Frozen.of(Article("Fees", "")))
  state
}

fn clearance_for(state: State) -> Clearance {
  :cleared(clearance) = verdicts.judge_takedown(state, "fees") else panic("it's refused")
  clearance
}

test "only an editor takes an article down" {
  member = each("admin", "writer", "lead", "editor", "")
  is_saved = is_allowed(state_with_fees(), member, state => {
    expect state.take_down(clearance_for(state), "Ed", Moment.epoch())?.name == "Take down fees"
    expect not state.published.articles.has("fees")
  })

  expect is_saved == (member == "editor")
}

test "the record of an earlier release never changes" {
  record = Release { name: "Forged", editor: "Ed", at: Moment.epoch(), changed: [] }
  expect who_may(state => state.releases.put(0, record)).is_empty()
}

fn add_search(edit state: State, revision: Int) {
  state.searches.put("s", CommonSearch {
    query: "tax",
    expected: "tax",
    top: 1,
    is_protected: true,
  })

  state.searches_revision = revision
}

test "only a lead changes the common searches" {
  expect who_may(state => add_search(edit state, 1)) == ["lead"]
}

test "an edit gives the common searches a new revision" {
  expect who_may(state => add_search(edit state, 0)).is_empty()
  expect who_may(state => state.searches_revision -= 1).is_empty()
}

test "a draft stays based on the release it started at" {
  expect who_may(state => state.drafts.put("e", Draft { name: "New", based_on: 0 })) == ["writer"]
  for id in ["d", "e"] {
    expect who_may(state => state.drafts.put(id, Draft { name: "Ahead", based_on: 1 })).is_empty()
  }
}

// Release 1 has changed the article that draft "d" removes.
fn overtaken_state() -> State {
  var state = sample_state()
  draft_removal(edit state, 1)
  state.last_release = 1
  state.changed_in.put(tax.key(), 1)
  state
}

fn may_save(change: Change, based_on: Int) -> Bool {
  is_allowed(overtaken_state(), "writer", state => {
    state.drafts.put("d", Draft { name: "Spring", revision: 2 })
    state.changes.put(change.target().key_in("d"), Drafted { change, based_on })
  })
}

test "an edit doesn't resolve a conflict" {
  for id in ["tax", "fees"] {
    edited = Change.put_article(id, Frozen.of(Article("Tax", "")))
    expect may_save(edited, 0) and not may_save(edited, 1)
  }

  expect may_save(:remove_article("tax"), 1)
}

fn may_release(before: State, make_edit: fn(edit State)) -> Bool {
  is_allowed(before, "editor", state => {
    state.last_release += 1
    make_edit(edit state)
  })
}

test "a release records all that it changes" {
  change = match each(Kind.all) {
    :articles => Change.put_article("tax", Frozen.of(Article("Tax", "")))
    :synonyms => Change.set_synonyms("tax", ["vat"])
    :pins => Change.set_pins("tax", ["tax"])
    :matching => Change.set_matching(Frozen.of(Matching.exact()))
  }

  (kind, number) = (each(Kind.all), each(0..3))
  is_saved = may_release(sample_state(), state => {
    apply_all(edit state.published, [change])
    state.changed_in.put(Target { ..change.target(), kind }.key(), number)
  })

  expect is_saved == (kind == change.target().kind and number == 1)
  expect not may_release(overtaken_state(), state => state.changed_in.remove(tax.key()))
}

test "a change that has a conflict isn't released" {
  var before = overtaken_state()
  expect not may_release(before, state => state.remove_draft("d"))
  expect before.changes.update(tax.key_in("d"), drafted => { drafted.based_on = 1 })
  expect may_release(before, state => state.remove_draft("d"))
}
