// The way that a route changes what a team has left for tonight.
import error
import server/http { Request, Response, SignedIn }
import server/marks
import server/saved_state { Tx }
import ./access
import ./sends
import ./state { database, State }

// It's passed the hunt's id, so that the proofs of the store's rules know it's the same hunt.
pub type Change = pure fn(edit State, Tx, Str) -> Response fails error.Error allowing marks.Rows

// Takes a send, and makes the change on a day that's both up to date and saved. A refusal may give
// last night's verdict, and saves nothing, so the day is turned by a change of its own. Otherwise a
// clock that was set back would give the team a second chance.
pub fn write(caller: SignedIn<Text>, request: Request, hunt: Str, change: Change) -> Response {
  sends.spend(caller)

  // A retry gets its first reply without running the change, so a member who has since been removed
  // has to be refused here.
  _ = access.player_for(database.state(), caller, hunt)
  loop {
    if write_if_on_time(caller, request, hunt, change) is some(response) { return response }
    database.change(caller, (state, tx) => state.pass_nights(edit tx, hunt))
  }
}

// `database.write` passes on no failure but an `error.Error`, so one with this cause stands for an
// overdue dawn. It's made and caught in `write_if_on_time`, and no player ever gets it.
const dawn_overdue = error.Cause.constraint("today is saved")

// Returns none, and saves nothing, if a dawn has come that the hunt's saved day doesn't show yet.
fn write_if_on_time(
  caller: SignedIn<Text>,
  request: Request,
  hunt: Str,
  change: Change,
) -> Response? {
  database.write(request, caller, (state, tx) => {
    if not state.is_on_time(tx, hunt) {
      tx.rollback()  // This lets the request write again.
      fail error.new_with_cause(500, "the day has to be turned first", dawn_overdue)
    }

    change(edit state, tx, hunt)
  }) catch failure {
    if failure.cause == dawn_overdue { return none }
    fail failure
  }
}
