// The routes for the support leads' list of common searches.
import error
import json { Json }
import server/http { Created, Reply, Request, Response, SignedIn }
import server/verbs { Verbs }
import ./access
import ./collection { ArticleId }
import ./state { CommonSearch, database, max_search_words, max_searches, Top }
import ./turns
import ./words { Query, QueryText }

pub fn add_routes(edit router: http.Router<Text>) {
  router.read("GET /searches", list)
  router.with(turns.patient, group => {
    group.write("POST /searches", add)
    group.write("PUT /searches/:id", update)
    group.write("DELETE /searches/:id", remove)
  })
}

pub data ShownSearch is Json { id: Text, query: Text, expected: Text, top: Int, protected: Bool }

pub fn shown(id: Str, search: CommonSearch) -> ShownSearch {
  CommonSearch { query, expected, top, is_protected } = search
  ShownSearch { id, query, expected, top, protected: is_protected }
}

data Searches is Json { searches: List<ShownSearch> }

fn list(caller: SignedIn<Text>, request: Request) -> Searches {
  database.read(request, state => {
    access.permit_reading(state, caller)
    Searches { searches: state.searches.all().map(row => shown(row.key(), row.value())) }
  })
}

// No field has a default, so an edit can't drop a protection by leaving it out.
data NewSearch is Json { query: QueryText, expected: ArticleId, top: Top, protected: Bool }

// The expected article needn't be published, since a lead may list a search ahead of its answer.
fn NewSearch.checked(self) -> CommonSearch {
  word_count = Query(@query).words.size
  error.check(1 <= word_count <= max_search_words, "A common search has 1 to 12 different words.")
  CommonSearch { query: @query, expected: @expected, top: @top, is_protected: @protected }
}

fn add(caller: SignedIn<Text>, request: Request, new: NewSearch) -> Response {
  turns.between_takedowns(() => database.write(request, caller, (state, tx) => {
    access.permit(state, tx, :lead)
    (id, search) = (tx.new_id(), new.checked())
    if state.searches.size() >= max_searches {
      fail error.conflict("There are too many common searches.", "too_many_searches")
    }

    state.searches.insert(id, search)
    state.searches_revision += 1
    Created(shown(id, search)).respond()
  }))
}

fn update(caller: SignedIn<Text>, request: Request, id: Str, new: NewSearch) -> Response {
  turns.between_takedowns(() => database.write(request, caller, (state, tx) => {
    access.permit(state, tx, :lead)
    if not state.searches.has(id) { fail error.not_found() }
    search = new.checked()
    state.searches.put(id, search)
    state.searches_revision += 1
    http.json_of(200, shown(id, search))
  }))
}

fn remove(caller: SignedIn<Text>, request: Request, id: Str) -> Response {
  turns.between_takedowns(() => database.write(request, caller, (state, tx) => {
    access.permit(state, tx, :lead)
    if not state.searches.has(id) { fail error.not_found() }
    state.searches.remove(id)
    state.searches_revision += 1
    http.empty(204)
  }))
}
