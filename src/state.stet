// The stored data, and the rules that every change to it has to pass.
import server/saved_state
import server/store
import ./collection { Collection }

pub type State { pub published: Collection = Collection {} }
pub State is store.Tables

pub const database = saved_state.Database<State>.new()

pub State is saved_state.Stored {
  keeps_members = true

  fn rules(before: State, after: State, edit tx: saved_state.Tx) {
    State { published } = after  // A new table won't compile until it's listed here.
    is_unchanged = published.articles.all_changes(before.published.articles, (_, _, _) => false)
    tx.guard_rule("only a release changes what's published", is_unchanged)
  }
}
