// The stored data, and the rules that every change to it has to pass.
import server/saved_state { Tx }
import server/store
import ./collection { Collection }

// No role includes another, so an editor can't lift the protection that blocks a release.
pub type Role = writer | lead | editor

// The admin is known by this role in server/members, and gives out the roles above.
pub const admin_role = 1

pub type State {
  pub roles: store.Table<Text, List<Role>> = store.Table(),  // by member
  pub published: Collection = Collection {},
}

pub State is store.Tables

pub const database = saved_state.Database<State>.new()

pub fn State.roles_of(self, member: Str) -> List<Role> { @roles.get(member) else [] }

pub fn State.has_role(self, member: Str, role: Role) -> Bool { @roles_of(member).has(role) }

pub State is saved_state.Stored {
  keeps_members = true

  // This runs after every change, whichever route made it. If a rule is broken, nothing is saved.
  fn rules(before: State, after: State, edit tx: Tx) {
    State { roles, published } = after  // A new table won't compile until it's listed here.

    by_admin = roles.all_changes(before.roles, (_, _, _) => tx.role >= admin_role)
    tx.guard_rule("only an admin changes roles", by_admin)

    is_unchanged = published.articles.all_changes(before.published.articles, (_, _, _) => false)
    tx.guard_rule("only a release changes what's published", is_unchanged)
  }
}
