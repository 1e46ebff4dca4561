// What a release and a takedown share: the write that makes a numbered record, the reply that shows
// it, and the route that lists them all.
import error
import json { Json }
import server/http { Request, Response, SignedIn }
import server/verbs { Verbs }
import ./access
import ./blockers { Blocker }
import ./changes { Target }
import ./paging { Paging }
import ./state { database, Release, State }

pub fn add_routes(edit router: http.Router<Text>) { router.read("GET /releases", list) }

data ShownRelease is Json {
  number: Int,
  name: Text,
  editor: Text,
  at: Moment,
  changed: List<Target>,
}

fn shown(number: Int, saved: Release) -> ShownRelease {
  Release { name, editor, at, changed } = saved
  ShownRelease { number, name, editor, at, changed }
}

data Releases is Json { releases: List<ShownRelease>, next: Text? }

fn list(caller: SignedIn<Text>, request: Request, paging: Paging) -> Releases {
  database.read(request, state => {
    access.permit_reading(state, caller)
    newest_first = state.releases.all().reversed()
    page = newest_first.page(paging.from, paging.limit, (number, saved) => shown(number, saved))
    Releases { releases: page.items, next: page.next }
  })
}

// What a write keeps for a repeat of its idempotency key. The store won't keep a long reply once
// memory is half full, and a record never changes, so its number is enough.
data Receipt is Json { number: Int }

data Refusal is Json { error: Text, message: Text, blockers: List<Blocker> }

pub type Attempt = went_out(status: http.Success) | blocked(message: Text, blockers: List<Blocker>)

// Runs `attempt` as one write, with the editor's name and the time. Pass the result to
// `with_record`. Even a refusal has to come from in here, so that a retry of something that went
// out gets its first reply.
pub inline fn write_as_editor(
  caller: SignedIn<Text>,
  request: Request,
  attempt: pure fn(edit State, Str, Moment) -> Attempt fails error.Error,
) -> Response {
  database.write(request, caller, (state, tx) => {
    access.permit(state, tx, :editor)
    editor = tx.members.get(tx.user_id) else panic("a caller is a member")
    match attempt(edit state, editor.name, tx.now) {
      :went_out(status) => http.json_of(status, Receipt { number: state.last_release })
      :blocked(message, blockers) =>
        http.json(409, json.encode(Refusal { error: "blocked", message, blockers }))
    }
  })
}

// Replaces a receipt with the record that it names, and leaves a refusal as it is.
pub fn with_record(take response: Response) -> Response {
  if response.status >= 400 { return response }

  body = response.bytes()?.utf8() else panic("a receipt is text")
  Receipt { number } = json.try_decode<Receipt>(body) else panic("a success has a receipt")
  saved = database.state().releases.get(number) else panic("a record is never removed")
  record = http.json_of(response.status, shown(number, saved))
  if response.is_repeat { record.as_repeat() } else { record }
}
