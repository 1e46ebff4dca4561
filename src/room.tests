// What staff can still do when there's no room for more data.
import runtime
import server/scenarios
import ./scenes {
  common_search, draft_of, hire_ann, new_draft, open_shop_with, pin, protect, put_article, put_pins,
  with_server,
}

with scenarios

type UrgentJob = take_down | take_down_pinned | unprotect | remove_search | discard

test "with memory full, urgent jobs are done, and a repeat of a key gets the first reply" {
  (job, has_key) = (each(UrgentJob.all), each(false, true))
  with_server(() => {
    // These pins make a longer reply than the store keeps when memory is short.
    ann = open_shop_with((writer, draft) => {
      for n in 0..20 { pin(writer, draft, "{"q".repeat(150)}{n}", ["cart"]) }
    })

    search = protect(ann, "password", "reset", 1)
    draft = draft_of(ann, [("tips", "Tips", "")])
    runtime.simulate_memory_shortage(true)
    expect put_article(ann, draft, "more", "More").status() == 507

    client = if has_key { ann.with_header("idempotency-key", "one") } else { ann }
    replies = List.filled_by(if has_key { 2 } else { 1 }, _ => match job {
      :take_down => client.delete("/articles/gifts")
      :take_down_pinned => client.delete("/articles/cart")
      :unprotect => client.put(search, common_search("password", "reset", 1, is_protected: false))
      :remove_search => client.delete(search)
      :discard => client.delete(draft)
    })

    // When it's this full, the store takes no new key for a write that removes nothing.
    if job is :unprotect and has_key {
      expect replies[0].status() == 507
      return
    }

    for reply in replies {
      expect reply.status() == if job is :remove_search | :discard { 204 } else { 200 }
      expect reply.body == replies[0].body
    }

    if has_key { expect replies[1].contains("x-already-done") }
  })
}

test "with no room, a writer is told to discard drafts, but a retry of an earlier save succeeds" {
  with_server(() => {
    ann = hire_ann()
    (draft, retrying) = (new_draft(ann), ann.with_header("idempotency-key", "one"))
    saved = put_article(retrying, draft, "tips", "Tips")
    runtime.simulate_memory_shortage(true)
    expect put_article(retrying, draft, "tips", "Tips").body == saved.body

    refusal = put_pins(ann, draft, "help", ["tips"])
    expect refusal.status() == 507 and refusal.text_at("error") == "memory"
    expect refusal.contains("Discard some drafts") and ann.get(draft).int_at("changes.size") == 1

    runtime.simulate_memory_shortage(false)
    expect put_pins(ann, draft, "help", ["tips"]).int_at("revision") == 2
  })
}
