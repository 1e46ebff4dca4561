// The routes that show staff the published synonyms, pins and matching.
import json { Json }
import server/http { Request, SignedIn }
import server/verbs { Verbs }
import ./access
import ./collection { ArticleId }
import ./matching { Matching }
import ./results { Paging }
import ./state { database }

pub fn add_routes(edit router: http.Router<Text>) {
  router.read("GET /synonyms", list_synonyms)
  router.read("GET /pins", list_pins)
  router.read("GET /matching", show_matching)
}

data ShownSynonyms is Json { word: Text, also: List<Text> }
data SynonymPage is Json { synonyms: List<ShownSynonyms>, next: Text? }

fn list_synonyms(caller: SignedIn<Text>, request: Request, paging: Paging) -> SynonymPage {
  database.read(request, state => {
    access.permit_reading(state, caller)
    rows = state.published.synonyms.all()
    page = rows.page(paging.from, paging.limit, (word, also) => ShownSynonyms { word, also })
    SynonymPage { synonyms: page.items, next: page.next }
  })
}

data ShownPins is Json { query: Text, articles: List<ArticleId> }
data PinPage is Json { pins: List<ShownPins>, next: Text? }

fn list_pins(caller: SignedIn<Text>, request: Request, paging: Paging) -> PinPage {
  database.read(request, state => {
    access.permit_reading(state, caller)
    rows = state.published.pins.all()
    page = rows.page(paging.from, paging.limit, (query, articles) => ShownPins { query, articles })
    PinPage { pins: page.items, next: page.next }
  })
}

fn show_matching(caller: SignedIn<Text>, request: Request) -> Matching {
  database.read(request, state => {
    access.permit_reading(state, caller)
    state.published.matching().into_owned()
  })
}
