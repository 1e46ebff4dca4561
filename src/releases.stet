// The routes for releasing a draft, for taking an article down, and for the list of releases.
import error
import json { Json }
import tasks
import server/http { Created, Reply, Request, Response, SignedIn }
import server/verbs { Verbs }
import ./access
import ./blockers { Blocker }
import ./changes { Target }
import ./collection { ArticleId }
import ./paging { Paging }
import ./previews { long_rehearsal }
import ./protection { BatchSize }
import ./state { database, max_searches, Release, Stamp }
import ./turns
import ./verdicts { TakedownVerdict }

pub fn add_routes(edit router: http.Router<Text>) {
  router.read("GET /releases", list)
  router.with(long_rehearsal, group => {
    group.write("POST /releases", release)
    group.with(turns.patient, inner => inner.write("DELETE /articles/:article", take_down))
  })
}

data ShownRelease is Json {
  number: Int,
  name: Text,
  editor: Text,
  at: Moment,
  changed: List<Target>,
}

fn shown(number: Int, saved: Release) -> ShownRelease {
  Release { name, editor, at, changed } = saved
  ShownRelease { number, name, editor, at, changed }
}

data Releases is Json { releases: List<ShownRelease>, next: Text? }

fn list(caller: SignedIn<Text>, request: Request, paging: Paging) -> Releases {
  database.read(request, state => {
    access.permit_reading(state, caller)
    newest_first = state.releases.all().reversed()
    page = newest_first.page(paging.from, paging.limit, (number, saved) => shown(number, saved))
    Releases { releases: page.items, next: page.next }
  })
}

// What a write keeps for a repeat of its idempotency key. The store won't keep a long reply once
// memory is half full, and a record never changes, so its number is enough.
data Receipt is Json { number: Int }

// Replaces a receipt with the record that it names, and leaves a refusal as it is.
fn with_record(take response: Response) -> Response {
  if response.status >= 400 { return response }

  body = response.bytes()?.utf8() else panic("a receipt is text")
  Receipt { number } = json.try_decode<Receipt>(body) else panic("a success has a receipt")
  saved = database.state().releases.get(number) else panic("a record is never removed")
  record = http.json_of(response.status, shown(number, saved))
  if response.is_repeat { record.as_repeat() } else { record }
}

data Refusal is Json { error: Text, message: Text, blockers: List<Blocker> }

// The body is the stamp of the preview that the editor read.
fn release(caller: SignedIn<Text>, request: Request, stamp: Stamp) -> Response {
  verdict = database.read(request, state => {
    access.permit_preparing(state, caller, :editor)
    verdicts.judge_release(state, stamp)
  })

  // Even a refusal waits for the write, so that a retry of a release that went out gets its reply.
  response = turns.between_takedowns(() => database.write(request, caller, (state, tx) => {
    access.permit(state, tx, :editor)
    match verdict {
      :no_such_draft => fail error.not_found()
      :stale => fail stale_preview()
      :blocked(blockers) => {
        message = "The draft can't be released."
        http.json(409, json.encode(Refusal { error: "blocked", message, blockers }))
      }
      :approved(approval) => {
        editor = tx.members.get(tx.user_id) else panic("a caller is a member")
        _ = state.publish(approval, editor.name, tx.now) else fail stale_preview()
        Created(Receipt { number: state.last_release }).respond()
      }
    }
  }))

  with_record(response)
}

// `article` is any text, so that someone who isn't an editor gets 403 even if it's no id.
fn take_down(caller: SignedIn<Text>, request: Request, article: Str) -> Response {
  // However busy the other staff are, a takedown is judged just once.
  claim verdict_on.calls.size <= 1

  access.permit_preparing(database.state(), caller, :editor)
  id = error.found(ArticleId.of(article))
  with_record(turns.alone(() => carry_out(caller, request, verdict_on(request, id))))
}

const batch_sizes: List<BatchSize> = [max_searches, 25, 1]

// Drafts may not have left room to index every protected search at once. It then tries fewer.
fn verdict_on(request: Request, article: ArticleId) -> TakedownVerdict {
  for batch_size in batch_sizes {
    return tasks.isolated(() => {
      database.read(request, state => verdicts.judge_takedown(state, article, batch_size))
    }) catch tasks.StopReport(stop) {
      match stop.reason {
        :memory => continue
        :canceled | :shutdown => fail error.unavailable("a takedown's check was canceled")
        :panic | :cpu => fail error.new(500, "a takedown's check was stopped")
      }
    }
  }

  fail error.new(507, "there's no room to check even one search", code: "memory")
}

// As in `release`, even a refusal waits for the write.
fn carry_out(caller: SignedIn<Text>, request: Request, verdict: TakedownVerdict) -> Response {
  database.write(request, caller, (state, tx) => {
    access.permit(state, tx, :editor)
    match verdict {
      :not_published => fail error.not_found("That article isn't published.")
      :blocked(blockers) => {
        message = "A protected search would lose its answer. A lead can lift the protection."
        http.json(409, json.encode(Refusal { error: "blocked", message, blockers }))
      }
      :cleared(clearance) => {
        editor = tx.members.get(tx.user_id) else panic("a caller is a member")

        // Only a write that outlasts its turn, as on a stalled disk, can overtake a takedown.
        _ = state.take_down(clearance, editor.name, tx.now)
          else fail error.unavailable("a takedown was overtaken")
        http.json_of(200, Receipt { number: state.last_release })
      }
    }
  })
}

fn stale_preview() -> error.Error {
  error.conflict("Something has changed since that preview.", "stale_preview")
}
