// Keeps drafts from taking the memory that staff need to sign in, and to make room again.
import error
import runtime

// The store refuses sign-ins and idempotency keys from about three quarters of the memory limit,
// and articles can count for a third more after a restart. So drafting stops at half.
//
// What's published counts too, since every bit of it was drafted first.
pub fn has_room_to_draft() -> Bool {
  limit = runtime.read(:memory_limit) else return true
  held = runtime.read(:memory_long_lived) else panic("memory that has a limit is measured")
  held <= limit / 2
}

pub fn no_room() -> error.Error {
  refusal = error.new(507, "data takes over half of the memory limit", code: "memory")
  error.with_client_message(refusal, "There's no room to draft more. Discard some drafts first.")
}
