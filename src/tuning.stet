// The routes that show staff the published synonyms.
import json { Json }
import server/http { Request, SignedIn }
import server/verbs { Verbs }
import ./access
import ./results { Paging }
import ./state { database }

pub fn add_routes(edit router: http.Router<Text>) { router.read("GET /synonyms", list_synonyms) }

data ShownSynonyms is Json { word: Text, also: List<Text> }
data SynonymPage is Json { synonyms: List<ShownSynonyms>, next: Text? }

fn list_synonyms(caller: SignedIn<Text>, request: Request, paging: Paging) -> SynonymPage {
  database.read(request, state => {
    access.permit_reading(state, caller)
    rows = state.published.synonyms.all()
    page = rows.page(paging.from, paging.limit, (word, also) => ShownSynonyms { word, also })
    SynonymPage { synonyms: page.items, next: page.next }
  })
}
