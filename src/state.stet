// The stored data, and the rules that every change to it has to pass.
import error
import json { Json }
import server/http
import server/saved_state { Tx }
import server/store
import ./changes {
  Kind, agree_on, apply_all, Change, ChangeKey, draft_id, has_change, is_without, takedown_of,
  Target, TargetKey,
}
import ./collection { ArticleId, Collection, Title }
import ./ranking { page_size }
import ./verdicts { Approval, Clearance }
import ./words { QueryText }

// No role includes another, so an editor can't lift the protection that blocks a release.
pub type Role = writer | lead | editor

// The admin is known by this role in server/members, and gives out the roles above.
pub const admin_role = 1

pub const max_articles = 2_000  // that are published
pub const max_drafts = 100
pub const max_changes = 200  // in one draft
pub const max_searches = 500
pub const max_search_words = 12  // in a common search, since a preview ranks them all

// `revision` counts the edits to the draft's changes, and `based_on` is the number of the last
// release when the draft was started.
pub data Draft { name: Title, revision: Int = 0, based_on: Int = 0 }

pub fn Draft.revised(self) -> Draft { Draft { ..self, revision: @revision + 1 } }

// `based_on` is the last release that the change may overwrite. That's its draft's, until a writer
// resolves a conflict with a later one.
pub data Drafted { change: Change, based_on: Int }

pub type Top = Int where 1 <= it <= page_size

// `expected` should be among the first `top` results.
pub data CommonSearch { query: QueryText, expected: ArticleId, top: Top, is_protected: Bool }

pub data Release { name: Text, editor: Text, at: Moment, changed: List<Target> }

pub type State {
  pub roles: store.Table<Text, List<Role>> = store.Table(),  // by member
  pub readonly published: Collection = Collection {},
  pub readonly last_release: Int = 0,
  pub readonly releases: store.Table<Int, Release> = store.Table(),  // by number, from 1
  changed_in: store.Table<TargetKey, Int> = store.Table(),           // each target's last release
  pub drafts: store.Table<Text, Draft> = store.Table(),
  pub changes: store.Table<ChangeKey, Drafted> = store.Table(),
  pub searches: store.Table<Text, CommonSearch> = store.Table(),
  pub searches_revision: Int = 0,
}

pub State is store.Tables

pub fn State.new() -> State { State {} }

pub const database = saved_state.Database<State>.new()

pub fn State.roles_of(self, member: Str) -> List<Role> { @roles.get(member) else [] }

pub fn State.has_role(self, member: Str, role: Role) -> Bool {
  claim result == (@roles.row(member) is some(given) and given.has(role))

  @roles_of(member).has(role)
}

// Each change is kept under its own target. `State.rules` proves that every write keeps this true.
pub spec fn State.is_valid(self) -> Bool {
  every key: ChangeKey {
    if @changes.row(key) is some(drafted) { key == drafted.change.target().key_in(draft_id(key)) }
  }
}

pub proof fn new_state_is_valid() { claim State {}.is_valid() }

// Whether `collection` has every change of this draft, and is otherwise just what's published.
pub spec fn State.is_result_of(self, draft: Str, collection: Collection) -> Bool {
  every target: Target {
    match @changes.row(target.key_in(draft)) {
      some(drafted) => drafted.change.is_to(target) and has_change(collection, drafted.change)
      none => agree_on(collection, @published, target)
    }
  }
}

pub fn State.changes_in(self, draft: Str) -> List<Change> {
  claim every key: ChangeKey {
    if draft_id(key) == draft and @changes.row(key) is some(drafted) {
      any change in result { identical(change, drafted.change) }
    }
  }

  claim every change in result {
    any key: ChangeKey {
      draft_id(key) == draft
        and @changes.row(key) is some(drafted)
        and identical(change, drafted.change)
    }
  }

  @changes.all().under(draft).values().map(drafted => drafted.change)
}

// Returns 0 if no release has changed it.
pub fn State.last_release_of(self, target: Target) -> Int {
  claim result == (@changed_in.row(target.key()) else 0)

  @changed_in.get(target.key()) else 0
}

pub fn State.remove_draft(edit self, draft: Str) {
  @drafts.remove(draft)
  _ = @changes.remove_range(:under(draft))
}

// Names the version of everything that a preview is worked out from. `State.rules` doesn't let any
// of that change while the stamp stays the same.
pub data Stamp is Json {
  draft: Text,
  draft_revision: Int,
  last_release: Int,
  searches_revision: Int,
}

// Gives `f` what customers may see, and nothing else.
pub fn read_published<T: Copy + Owned>(
  request: http.Request,
  f: pure fn(Collection) -> T fails error.Error,
) -> T {
  database.read(request, state => f(state.published))
}

// Returns none if there's no such draft.
pub fn State.stamp(self, draft: Str) -> Stamp? {
  claim result?.draft_revision == @drafts.row(draft)?.revision
  claim if result is some(stamp) {
    stamp.draft == draft
      and stamp.last_release == @last_release
      and stamp.searches_revision == @searches_revision
  }

  draft_revision = (try @drafts.get(draft)).revision
  Stamp {
    draft,
    draft_revision,
    last_release: @last_release,
    searches_revision: @searches_revision,
  }
}

// What would be published if the draft were released now. The copy shares the rows that the draft
// leaves alone, so it's cheap.
pub fn State.proposed(self, draft: Str) -> Collection {
  claim if @is_valid() { @is_result_of(draft, result) }

  var collection = copy @published
  apply_all(edit collection, @changes_in(draft))
  collection
}

// Publishes an approved draft's changes, and removes the draft. Returns none, and does nothing, if
// anything that the approval rests on has changed since.
pub fn State.release_draft(edit self, approval: Approval, editor: Str, now: Moment) -> Release? {
  claim (result is not none) == ((old self).stamp(approval.stamp.draft) == some(approval.stamp))
  claim if result is none { identical(self, old self) }

  // What goes out is the very collection that the previews ranked.
  claim if result is not none {
    identical(@published, (old self).proposed(approval.stamp.draft))
  }

  // That has every change of this draft, none of another's, and all else as it was.
  claim if result is not none and (old self).is_valid() {
    (old self).is_result_of(approval.stamp.draft, @published)
  }

  // The other drafts stay, and keep their changes.
  claim every id: Text {
    id == approval.stamp.draft or identical(@drafts.row(id), (old self).drafts.row(id))
  }

  claim every key: ChangeKey {
    draft_id(key) == approval.stamp.draft
      or identical(@changes.row(key), (old self).changes.row(key))
  }

  // Whatever it changes is recorded, so that those drafts get their conflicts. This goes by kind
  // and name, since the proof of `conflict_rules` gets stuck on `every target`.
  claim every kind: Kind {
    every name: Text {
      spec target = Target { kind, name }
      agree_on(@published, old @published, target) or @changed_in.row(target.key()) == @last_release
    }
  }

  draft = approval.stamp.draft
  if @stamp(draft) != some(approval.stamp) { return none }

  name = @drafts.get(draft)?.name else panic("a draft that has a stamp exists")
  drafted = @changes_in(draft)
  @remove_draft(draft)
  @apply_and_record(drafted, name, editor, now)
}

// What would be published if the article were taken down now.
pub fn State.without(self, article: ArticleId) -> Collection {
  claim is_without(result, @published, article)

  var collection = copy @published
  apply_all(edit collection, takedown_of(@published, article))
  collection
}

// Returns none, and does nothing, if anything that the clearance rests on has changed since.
pub fn State.take_down(edit self, clearance: Clearance, editor: Str, now: Moment) -> Release? {
  claim (result is not none)
    == (clearance.last_release == old @last_release
      and clearance.searches_revision == old @searches_revision)
  claim if result is none { identical(self, old self) }

  // What's left is the very collection that was judged, and it has lost nothing else.
  claim if result is not none {
    identical(@published, (old self).without(clearance.article))
      and is_without(@published, old @published, clearance.article)
  }

  // No pin still lists it. One that did would block releases, or put it back on top later.
  claim if result is not none {
    every query: Text {
      not (@published.pins.row(query) else []).has(clearance.article)
    }
  }

  // The drafts stay as they were, and get their conflicts.
  claim identical(@drafts, old @drafts) and identical(@changes, old @changes)
  claim every target: Target {
    agree_on(@published, old @published, target)
      or @changed_in.row(target.key()) == old @last_release + 1
  }

  if clearance.last_release != @last_release or clearance.searches_revision != @searches_revision {
    return none
  }

  article = clearance.article
  @apply_and_record(takedown_of(@published, article), "Take down {article}", editor, now)
}

// Publishes the changes, and records them under the next number.
fn State.apply_and_record(
  edit self,
  made: [Change],
  name: Str,
  editor: Str,
  now: Moment,
) -> Release {
  apply_all(edit @published, made)

  release = Release { name, editor, at: now, changed: made.map(change => change.target()) }
  @last_release += 1
  @releases.put(@last_release, release)
  for target in release.changed { @changed_in.put(target.key(), @last_release) }

  release
}

pub State is saved_state.Stored {
  keeps_members = true

  // This runs after every change, whichever route made it. If a rule is broken, nothing is saved.
  fn rules(before: State, after: State, edit tx: Tx) {
    // A new table won't compile until it's listed here. Give it a rule.
    State {
      roles: _,
      published: _,
      last_release: _,
      releases: _,
      changed_in: _,
      drafts: _,
      changes: _,
      searches: _,
      searches_revision: _,
    } = after

    role_rules(before, after, edit tx)
    version_rules(before, after, edit tx)
    conflict_rules(before, after, edit tx)

    if not tx.skips_proof {
      proved require if before.is_valid() { after.is_valid() }
    }
  }
}

// A takedown counts as one too.
fn is_release(before: State, after: State) -> Bool { after.last_release == before.last_release + 1 }

// Who may change what.
fn role_rules(before: State, after: State, edit tx: Tx) {
  by_admin = tx.keeps_rule(
    "only an admin changes roles",
    after.roles.all_changes(before.roles, (_, _, _) => tx.role >= admin_role),
  )
  proved require by_admin

  // A release removes its draft.
  is_writer = before.has_role(tx.user_id, :writer)
  may_remove = is_release(before, after)
  by_writer = tx.keeps_rule(
    "only a writer changes a draft",
    after.drafts.all_changes(before.drafts, (_, _, new) => {
      is_writer or (may_remove and new is none)
    })
      and after.changes.all_changes(before.changes, (_, _, new) => {
        is_writer or (may_remove and new is none)
      }),
  )
  proved require by_writer

  by_lead = tx.keeps_rule(
    "only a lead changes the common searches",
    after.searches.all_changes(before.searches, (_, _, _) => before.has_role(tx.user_id, :lead)),
  )
  proved require by_lead

  by_editor = tx.keeps_rule(
    "only an editor releases",
    after.last_release == before.last_release
      or (is_release(before, after) and before.has_role(tx.user_id, :editor)),
  )
  proved require by_editor
}

fn State.revision_of(self, draft: Str) -> Int { @drafts.get(draft)?.revision else 0 }

// A revision or a release's number always names the same thing. So a stamp is stale as soon as
// anything that its preview read has changed.
fn version_rules(before: State, after: State, edit tx: Tx) {
  draft_is_revised = tx.keeps_rule(
    "an edit gives its draft a new revision",
    after.changes.all_changes(before.changes, (key, _, _) => {
      draft = draft_id(key)
      not after.drafts.has(draft) or after.revision_of(draft) > before.revision_of(draft)
    })
      and after.drafts.all_changes(before.drafts, (draft, _, new) => {
        new is none or after.revision_of(draft) >= before.revision_of(draft)
      }),
  )
  proved require draft_is_revised

  list_is_revised = tx.keeps_rule(
    "an edit gives the common searches a new revision",
    after.searches_revision > before.searches_revision
      or (after.searches_revision == before.searches_revision
        and after.searches.all_changes(before.searches, (_, _, _) => false)),
  )
  proved require list_is_revised

  only_by_release = tx.keeps_rule(
    "only a release changes what's published",
    is_release(before, after)
      or (after.published.all_changes(before.published, _ => false)
        and after.changed_in.all_changes(before.changed_in, (_, _, _) => false)),
  )
  proved require only_by_release

  records_are_fixed = tx.keeps_rule(
    "the record of an earlier release never changes",
    after.releases.all_changes(before.releases, (number, _, _) => {
      is_release(before, after) and number == after.last_release
    }),
  )
  proved require records_are_fixed
}

// These keep a release from silently undoing another.
fn conflict_rules(before: State, after: State, edit tx: Tx) {
  starts_are_fixed = tx.keeps_rule(
    "a draft stays based on the release it started at",
    after.drafts.all_changes(before.drafts, (_, was, new) => {
      new is none or new?.based_on == (was?.based_on else before.last_release)
    }),
  )
  proved require starts_are_fixed

  only_by_resolution = tx.keeps_rule(
    "an edit doesn't resolve a conflict",
    after.changes.all_changes(before.changes, (key, was, new) => match (was, new) {
      (_, none) => true
      (none, some(added)) => after.drafts.get(draft_id(key))?.based_on == added.based_on
      (some(earlier), some(later)) =>
        later.based_on == earlier.based_on or later.change == earlier.change
    }),
  )
  proved require only_by_resolution

  is_recorded = tx.keeps_rule(
    "a release records all that it changes",
    after.changed_in.all_changes(before.changed_in, (_, _, new) => new == after.last_release)
      and after.published.all_changes(before.published, target => {
        after.changed_in.get(target.key()) == after.last_release
      }),
  )
  proved require is_recorded

  // `judge_release` rules this out, but in an earlier read, which a proof of one change can't see.
  // So it's only tested here.
  tx.guard_rule(
    "a change that has a conflict isn't released",
    not is_release(before, after) or after.changes.all_old_rows(before.changes, drafted => {
      before.last_release_of(drafted.change.target()) <= drafted.based_on
    }),
  )
}
