// The stored data, and the rules that every change to it has to pass.
import server/saved_state { Tx }
import server/store
import ./changes { Change }
import ./collection { Collection, Title }

// No role includes another, so an editor can't lift the protection that blocks a release.
pub type Role = writer | lead | editor

// The admin is known by this role in server/members, and gives out the roles above.
pub const admin_role = 1

pub const max_drafts = 100
pub const max_changes = 200  // in one draft

// `revision` counts the edits to the draft's changes.
pub data Draft { name: Title, revision: Int = 0 }

pub fn Draft.revised(self) -> Draft { Draft { ..self, revision: @revision + 1 } }

pub type State {
  pub roles: store.Table<Text, List<Role>> = store.Table(),  // by member
  pub published: Collection = Collection {},
  pub drafts: store.Table<Text, Draft> = store.Table(),
  pub changes: store.Table<(Text, Text, Text), Change> = store.Table(),  // by `Target.key_in`
}

pub State is store.Tables

pub const database = saved_state.Database<State>.new()

pub fn State.roles_of(self, member: Str) -> List<Role> { @roles.get(member) else [] }

pub fn State.has_role(self, member: Str, role: Role) -> Bool { @roles_of(member).has(role) }

pub fn State.changes_in(self, draft: Str) -> List<Change> { @changes.all().under(draft).values() }

pub fn State.remove_draft(edit self, draft: Str) {
  @drafts.remove(draft)
  _ = @changes.remove_range(:under(draft))
}

pub State is saved_state.Stored {
  keeps_members = true

  // This runs after every change, whichever route made it. If a rule is broken, nothing is saved.
  fn rules(before: State, after: State, edit tx: Tx) {
    // A new table won't compile until it's listed here.
    State { roles, published, drafts, changes } = after

    by_admin = roles.all_changes(before.roles, (_, _, _) => tx.role >= admin_role)
    tx.guard_rule("only an admin changes roles", by_admin)

    is_writer = before.has_role(tx.user_id, :writer)
    by_writer = drafts.all_changes(before.drafts, (_, _, _) => is_writer)
      and changes.all_changes(before.changes, (_, _, _) => is_writer)
    tx.guard_rule("only a writer changes a draft", by_writer)

    is_revised = changes.all_changes(before.changes, ((draft, _, _), _, _) => {
      drafts.get(draft) is none or drafts.get(draft)?.revision != before.drafts.get(draft)?.revision
    })

    tx.guard_rule("an edit gives its draft a new revision", is_revised)

    is_unchanged = published.articles.all_changes(before.published.articles, (_, _, _) => false)
    tx.guard_rule("only a release changes what's published", is_unchanged)
  }
}
