// The routes for drafts. A draft is a set of changes that's previewed and released as one, and any
// writer may work on any draft. Synonyms, pins and matching are drafted in tuning.stet.
import error
import json { Json }
import server/http { Created, Reply, Request, Response, SignedIn }
import server/verbs { Verbs }
import ./access
import ./changes { Change, Kind, Target }
import ./collection { Article, ArticleId, Body, Title }
import ./room { has_room_to_draft, no_room }
import ./state { database, Draft, Drafted, max_changes, max_drafts }

pub fn add_routes(edit router: http.Router<Text>) {
  router.read("GET /drafts", list)
  router.write("POST /drafts", create)
  router.read("GET /drafts/:id", show)
  router.write("DELETE /drafts/:id", discard)
  router.write("DELETE /drafts/:id/articles/:article", remove_article)
  router.write("DELETE /drafts/:id/changes/:kind/:name", undo_change)
  router.write("POST /drafts/:id/resolve", resolve_conflict)

  // A byte of an article can take six in JSON.
  router.with(http.Options { max_body: 131_072 }, group => {
    group.write("PUT /drafts/:id/articles/:article", put_article)
  })
}

data Summary is Json { id: Text, name: Text, revision: Int }
data Summaries is Json { drafts: List<Summary> }

fn summary(id: Str, draft: Draft) -> Summary {
  Summary { id, name: draft.name, revision: draft.revision }
}

fn list(caller: SignedIn<Text>, request: Request) -> Summaries {
  database.read(request, state => {
    access.permit_reading(state, caller)
    Summaries { drafts: state.drafts.all().map(row => summary(row.key(), row.value())) }
  })
}

data NewDraft is Json { name: Title }

fn create(caller: SignedIn<Text>, request: Request, new: NewDraft) -> Response {
  database.write(request, caller, (state, tx) => {
    access.permit(state, tx, :writer)
    if state.drafts.size() >= max_drafts {
      fail error.conflict("There are too many drafts.", "too_many_drafts")
    }

    (id, draft) = (tx.new_id(), Draft { name: new.name, based_on: state.last_release })
    state.drafts.insert(id, draft)
    Created(summary(id, draft)).respond()
  })
}

// Only the fields that suit its kind are sent.
data ShownChange is Json {
  kind: Kind,
  name: Text,
  title: Text? = none,
  body: Text? = none,
  removed: Bool? = none,
  also: List<Text>? = none,
  articles: List<ArticleId>? = none,
  forms: Bool? = none,
  typos: Bool? = none,
  literal: List<Text>? = none,
}

data ShownDraft is Json { id: Text, name: Text, revision: Int, changes: List<ShownChange> }

fn show(caller: SignedIn<Text>, request: Request, id: Str) -> ShownDraft {
  database.read(request, state => {
    access.permit_reading(state, caller)
    Draft { name, revision, .. } = error.found(state.drafts.get(id))
    ShownDraft { id, name, revision, changes: state.changes_in(id).map(shown_change) }
  })
}

fn shown_change(change: Change) -> ShownChange {
  Target { kind, name } = change.target()
  match change {
    :put_article(_, article) => ShownChange { kind, name, title: article.title, body: article.body }
    :remove_article(_) => ShownChange { kind, name, removed: true }
    :set_synonyms(_, also) => ShownChange { kind, name, also }
    :set_pins(_, articles) => ShownChange { kind, name, articles }
    :set_matching(setting) => ShownChange {
      kind,
      name,
      forms: setting.forms,
      typos: setting.typos,
      literal: setting.literal.keys(),
    }
  }
}

fn discard(caller: SignedIn<Text>, request: Request, id: Str) -> Response {
  database.write(request, caller, (state, tx) => {
    access.permit(state, tx, :writer)
    if not state.drafts.has(id) { fail error.not_found() }
    state.remove_draft(id)
    http.empty(204)
  })
}

data NewArticle is Json { title: Title, body: Body }

fn put_article(
  caller: SignedIn<Text>,
  request: Request,
  id: Str,
  article: ArticleId,
  new: NewArticle,
) -> Response {
  save_change(caller, request, id, :put_article(article, Frozen.of(Article(new.title, new.body))))
}

fn remove_article(
  caller: SignedIn<Text>,
  request: Request,
  id: Str,
  article: ArticleId,
) -> Response {
  save_change(caller, request, id, :remove_article(article))
}

// This replaces any change that the draft already has to the same target.
pub fn save_change(caller: SignedIn<Text>, request: Request, id: Str, change: Change) -> Response {
  has_room = has_room_to_draft()
  database.write(request, caller, (state, tx) => {
    access.permit(state, tx, :writer)
    draft = error.found(state.drafts.get(id)).revised()

    // It's most likely a typing mistake, which would leave the real article published.
    if change is :remove_article(article) and not state.published.articles.has(article) {
      fail error.not_found("That article isn't published.")
    }

    // Saving doesn't show that the writer has seen any later release.
    key = change.target().key_in(id)
    based_on = state.changes.get(key)?.based_on else draft.based_on
    state.drafts.put(id, draft)
    state.changes.put(key, Drafted { change, based_on })
    if state.changes.count_under(id) > max_changes {
      fail error.conflict("The draft has too many changes.", "too_many_changes")
    }

    // It's refused in here, so that a retry of a save that succeeded still gets its reply.
    if not has_room { fail no_room() }

    http.json_of(200, summary(id, draft))
  })
}

fn undo_change(
  caller: SignedIn<Text>,
  request: Request,
  id: Str,
  kind: Kind,
  name: Str,
) -> Response {
  database.write(request, caller, (state, tx) => {
    access.permit(state, tx, :writer)
    draft = error.found(state.drafts.get(id)).revised()
    key = Target { kind, name }.key_in(id)
    if not state.changes.has(key) { fail error.not_found() }
    state.drafts.put(id, draft)
    state.changes.remove(key)
    http.json_of(200, summary(id, draft))
  })
}

data Resolution is Json { kind: Kind, name: Text, release: Int }

// Lets a change overwrite the release that its conflict names. The writer has to give that number,
// so that one which has gone out since they looked isn't overwritten too.
fn resolve_conflict(
  caller: SignedIn<Text>,
  request: Request,
  id: Str,
  seen: Resolution,
) -> Response {
  database.write(request, caller, (state, tx) => {
    access.permit(state, tx, :writer)
    draft = error.found(state.drafts.get(id)).revised()
    target = Target { kind: seen.kind, name: seen.name }
    drafted = error.found(state.changes.get(target.key_in(id)))
    if seen.release != state.last_release_of(target) or seen.release <= drafted.based_on {
      fail error.conflict("The change has no conflict with that release.", "no_such_conflict")
    }

    state.drafts.put(id, draft)
    state.changes.put(target.key_in(id), Drafted { ..drafted, based_on: seen.release })
    http.json_of(200, summary(id, draft))
  })
}
