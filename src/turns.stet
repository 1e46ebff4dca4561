// A takedown's check is too long for a change, so it's made in a read beforehand. Taking turns
// keeps what it read from changing until it has gone out. Customers and writers never wait for a
// turn.
import error
import tasks
import server/http { Response }
import server/slots

// For a route that mustn't fail for having waited. Its time limit starts with its turn instead.
pub const patient = http.Options { time_limit: forever }

// A takedown holds all of these, and other work one each, so that it can run side by side.
const all_shares = 1 << 30

// The library gives any other request this long. A `patient` route has given that up, so without
// this a save that stalls could hold up takedowns forever.
const usual_time_limit = 30s

// For a takedown. They queue by themselves first, so that other work waits for only one of them.
pub fn alone(time_limit: Duration, work: fn() -> Response fails error.Error) -> Response {
  slots.run_when_free("takedowns", () => 1, forever, () => holding(all_shares, time_limit, work))
    else fail no_turn()
}

// For any other change to what's published, or to the common searches.
pub fn between_takedowns(work: fn() -> Response fails error.Error) -> Response {
  holding(1, usual_time_limit, work)
}

fn holding(
  shares: Size,
  time_limit: Duration,
  work: fn() -> Response fails error.Error,
) -> Response {
  slots.run_when_free_by_size("turns", shares, all_shares, forever, () => {
    tasks.limit_waits(time_limit, work)
  }) else fail no_turn()
}

fn no_turn() -> error.Error {
  error.unavailable("the request was canceled before its turn")
}
