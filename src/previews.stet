// The routes that show staff what a draft would do.
import error
import json { Json }
import server/http { Request, SignedIn }
import server/verbs { Verbs }
import ./access
import ./results { Results, Wanted }
import ./state { database, Stamp }

pub fn add_routes(edit router: http.Router<Text>) {
  router.read("GET /drafts/:id/search", search)
  router.read("GET /drafts/:id/preview", preview)
}

// Replies with just what GET /search would if the draft were released now.
fn search(caller: SignedIn<Text>, request: Request, id: Str, wanted: Wanted) -> Results {
  database.read(request, state => {
    access.permit_reading(state, caller)
    if not state.drafts.has(id) { fail error.not_found() }
    results.search(state.proposed(id), wanted)
  })
}

data Preview is Json { stamp: Stamp }

fn preview(caller: SignedIn<Text>, request: Request, id: Str) -> Preview {
  database.read(request, state => {
    access.permit_reading(state, caller)
    Preview { stamp: error.found(state.stamp(id)) }
  })
}
