// The routes that list and draft what tunes a search: its synonyms, its pins and the matching.
import error
import json { Json }
import server/http { Request, Response, SignedIn, WithSlashes }
import server/verbs { Verbs }
import ./access
import ./changes { Target }
import ./collection { ArticleId, Pins, Synonyms }
import ./drafts { save_change }
import ./matching { Matching }
import ./paging { Paging }
import ./state { database }
import ./words { only_word, Query, QueryText }

pub fn add_routes(edit router: http.Router<Text>) {
  router.read("GET /synonyms", list_synonyms)
  router.write("PUT /drafts/:id/synonyms/:word*", set_synonyms)
  router.read("GET /pins", list_pins)
  router.write("PUT /drafts/:id/pins/:query*", set_pins)
  router.read("GET /matching", show_matching)

  // There's room for 200 words as long as a search, whose characters can take 12 bytes in JSON.
  router.with(http.Options { max_body: 524_288 }, group => {
    group.write("PUT /drafts/:id/matching", set_matching)
  })
}

// A search may have slashes, as "24/7 support" does. They separate its words, as spaces do.
fn spaced(typed: WithSlashes) -> Text { typed.text.replace("/", " ") }

// Whether saving `items` would remove a published synonym or pin. Its name is then taken just as
// it's listed, since no search may give it. It can be longer than what was typed, or come from a
// build that split words another way.
fn removes_listed<T>(target: Target, items: [T]) -> Bool {
  items.is_empty() and database.state().published.has(target)
}

data ShownSynonyms is Json { word: Text, also: List<Text> }
data SynonymPage is Json { synonyms: List<ShownSynonyms>, next: Text? }

fn list_synonyms(caller: SignedIn<Text>, request: Request, paging: Paging) -> SynonymPage {
  database.read(request, state => {
    access.permit_reading(state, caller)
    rows = state.published.synonyms.all()
    page = rows.page(paging.from, paging.limit, (word, also) => ShownSynonyms { word, also })
    SynonymPage { synonyms: page.items, next: page.next }
  })
}

data NewSynonyms is Json { also: List<QueryText> }

fn set_synonyms(
  caller: SignedIn<Text>,
  request: Request,
  id: Str,
  word: WithSlashes,
  new: NewSynonyms,
) -> Response {
  name = spaced(word)
  if removes_listed(Target(:synonyms, name), new.also) {
    return save_change(caller, request, id, :set_synonyms(name, []))
  }

  typed = error.found(QueryText.of(name))
  searched = error.check_field("word", only_word(typed), "must be one word")
  var others = Set<Text>()
  for text in new.also {
    other = error.check_field("also", only_word(text), "must have one word in each item")
    if other != searched { others.add(other) }
  }

  also = error.check_field("also", Synonyms.of(others.keys()), "must have at most 5 words")
  save_change(caller, request, id, :set_synonyms(searched, also))
}

data ShownPins is Json { query: Text, articles: List<ArticleId> }
data PinPage is Json { pins: List<ShownPins>, next: Text? }

fn list_pins(caller: SignedIn<Text>, request: Request, paging: Paging) -> PinPage {
  database.read(request, state => {
    access.permit_reading(state, caller)
    rows = state.published.pins.all()
    page = rows.page(paging.from, paging.limit, (query, articles) => ShownPins { query, articles })
    PinPage { pins: page.items, next: page.next }
  })
}

data NewPins is Json { articles: Pins }

fn set_pins(
  caller: SignedIn<Text>,
  request: Request,
  id: Str,
  query: WithSlashes,
  new: NewPins,
) -> Response {
  name = spaced(query)
  if removes_listed(Target(:pins, name), new.articles) {
    return save_change(caller, request, id, :set_pins(name, []))
  }

  key = Query(error.found(QueryText.of(name))).key()
  error.check(not key.is_empty(), "The search has no words.")
  error.check(Set.of(new.articles).size == new.articles.size, "An article is pinned twice.")
  save_change(caller, request, id, :set_pins(key, new.articles))
}

fn show_matching(caller: SignedIn<Text>, request: Request) -> Matching {
  database.read(request, state => {
    access.permit_reading(state, caller)
    state.published.matching().into_owned()
  })
}

type TypedWords = List<Text> where it.size <= 200, "must have at most 200 words"

// No field has a default, so a writer can't switch one off by leaving it out.
data NewMatching is Json { forms: Bool, typos: Bool, literal: TypedWords }

fn set_matching(caller: SignedIn<Text>, request: Request, id: Str, new: NewMatching) -> Response {
  words = new.literal.map(text => {
    error.check_field("literal", only_word(text), "must have one word in each item")
  })

  setting = Matching { forms: new.forms, typos: new.typos, literal: Set.of(words) }
  save_change(caller, request, id, :set_matching(Frozen.of(setting)))
}
