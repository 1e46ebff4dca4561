// The route for releasing a draft.
import error
import server/http { Request, Response, SignedIn }
import server/verbs { Verbs }
import ./access
import ./previews { long_rehearsal }
import ./records { with_record, write_as_editor }
import ./state { database, Stamp }
import ./turns
import ./verdicts { judge_release, ReleaseVerdict }

pub fn add_routes(edit router: http.Router<Text>) {
  router.with(long_rehearsal, group => group.write("POST /releases", release))
}

// The body is the stamp of the preview that the editor read.
fn release(caller: SignedIn<Text>, request: Request, stamp: Stamp) -> Response {
  verdict = database.read(request, state => {
    access.permit_preparing(state, caller, :editor)
    judge_release(state, stamp)
  })

  with_record(turns.between_takedowns(() => save_release(caller, request, verdict)))
}

fn save_release(caller: SignedIn<Text>, request: Request, verdict: ReleaseVerdict) -> Response {
  write_as_editor(caller, request, (state, editor, now) => match verdict {
    :no_such_draft => fail error.not_found()
    :stale => fail stale_preview()
    :blocked(blockers) => :blocked("The draft can't be released.", blockers)
    :approved(approval) => {
      _ = state.release_draft(approval, editor, now) else fail stale_preview()
      :went_out(status: 201)
    }
  })
}

fn stale_preview() -> error.Error {
  error.conflict("Something has changed since that preview.", "stale_preview")
}
