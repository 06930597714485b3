// The way that a route changes what a team has left for tonight.
import error
import server/http { Request, Response, SignedIn }
import server/marks
import server/saved_state { Tx }
import ./access
import ./sends
import ./state { database, State }

// Takes a send, and makes the change on a day that's both up to date and saved. A refusal may give
// last night's verdict, and saves nothing, so the day is turned by a change of its own. Otherwise a
// clock that was set back would give the team a second chance.
//
// `change` is passed the hunt's id, so that the proofs of the store's rules know it's the same
// hunt.
pub fn write(
  caller: SignedIn<Text>,
  request: Request,
  hunt: Str,
  change: pure fn(edit State, Tx, Str) -> Response fails error.Error allowing marks.Rows,
) -> Response {
  sends.spend(caller)

  // A retry gets its first reply without running the change, so a member who has since been removed
  // has to be refused here.
  _ = access.player_for(database.state(), caller, hunt)
  loop {
    return database.write(request, caller, (state, tx) => {
      if not state.is_on_time(tx, hunt) {
        tx.rollback()  // This lets the request write again.
        fail error.conflict(code: "day_not_turned")
      }

      change(edit state, tx, hunt)
    }) catch refusal {
      if refusal.code != "day_not_turned" { fail refusal }
      database.change(caller, (state, tx) => state.pass_nights(edit tx, hunt))
      continue
    }
  }
}
