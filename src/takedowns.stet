// The route for taking an article down.
import error
import tasks
import server/http { Request, Response, SignedIn }
import server/verbs { Verbs }
import ./access
import ./collection { ArticleId }
import ./previews { rehearsal_resources }
import ./protection { BatchSize }
import ./records { with_record, write_as_editor }
import ./state { database, max_searches }
import ./turns
import ./verdicts { judge_takedown, TakedownVerdict }

// For checking and saving a takedown. It starts with the turn, however long the wait for that was.
const time_limit = 120s

pub fn add_routes(edit router: http.Router<Text>) {
  router.with(rehearsal_resources, group => {
    group.with(turns.patient, inner => inner.write("DELETE /articles/:article", take_down))
  })
}

// `article` is any text, so that someone who isn't an editor gets 403 even if it's no id.
fn take_down(caller: SignedIn<Text>, request: Request, article: Str) -> Response {
  // However busy the other staff are, a takedown is judged just once.
  claim check_takedown.calls.size <= 1

  access.permit_preparing(database.state(), caller, :editor)
  id = error.found(ArticleId.of(article))
  with_record(turns.alone(time_limit, () => {
    save_takedown(caller, request, check_takedown(request, id))
  }))
}

const batch_sizes: List<BatchSize> = [max_searches, 25, 1]

// Drafts may not have left room to index every protected search at once. It then tries fewer.
fn check_takedown(request: Request, article: ArticleId) -> TakedownVerdict {
  for batch_size in batch_sizes {
    return tasks.isolated(() => {
      database.read(request, state => judge_takedown(state, article, batch_size))
    }) catch tasks.StopReport(stop) {
      match stop.reason {
        :memory => continue
        :canceled | :shutdown => fail error.unavailable("a takedown's check was canceled")
        :panic | :cpu => fail error.new(500, "a takedown's check was stopped")
      }
    }
  }

  fail error.new(507, "there's no room to check even one search", code: "memory")
}

fn save_takedown(caller: SignedIn<Text>, request: Request, verdict: TakedownVerdict) -> Response {
  write_as_editor(caller, request, (state, editor, now) => match verdict {
    :not_published => fail error.not_found("That article isn't published.")
    :blocked(blockers) => {
      message = "A protected search would lose its answer. A lead can lift the protection."
      :blocked(message, blockers)
    }
    :cleared(clearance) => {
      // Only a write that outlasts its turn, as on a stalled disk, can overtake a takedown.
      _ = state.take_down(clearance, editor, now)
        else fail error.unavailable("a takedown was overtaken")
      :went_out(status: 200)
    }
  })
}
