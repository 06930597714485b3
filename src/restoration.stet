// The routes for seeing the fragments, and for leaving a reading or taking it back.
import error
import json { Json }
import server/http { Request, Response, SignedIn }
import server/saved_state { Tx }
import server/verbs { Verbs }
import ./access
import ./calendar { Today }
import ./fragments { Fragment }
import ./puzzle { Puzzle }
import ./readings { Events, Reading, Status, status_of, win_for }
import ./scenes { SceneView }
import ./sends
import ./state { database, State }

pub fn add_routes(edit router: http.Router<Text>) {
  router.read("GET /hunts/:hunt/fragments", list)
  router.read("GET /hunts/:hunt/fragments/:day", show)
  router.write("PUT /hunts/:hunt/fragments/:day/reading", leave_reading)
  router.write("DELETE /hunts/:hunt/fragments/:day/reading", take_back_reading)
}

pub data FragmentView is Json {
  day: Int,
  last_day: Int,
  text: Text,
  status: Status,
  worth_tonight: Int?,
  points: Int,
  reading: SceneView?,
  restored: Text?,
  scene: SceneView?,
}

fn view(puzzle: Puzzle, fragment: Fragment, left: Reading?, today: Today) -> FragmentView {
  status = status_of(fragment, left, today)
  FragmentView {
    day: fragment.day,
    last_day: fragment.last_day(),
    text: fragment.text(),
    status,
    worth_tonight: if status is :open { fragment.worth(today) } else { none },
    points: win_for(fragment, left, today) else 0,
    reading: left?.scene().view(),
    restored: puzzle.restore(fragment, today),
    scene: if today > fragment.last_day() { fragment.scene().view() } else { none },
  }
}

pub data FragmentList is Json { fragments: List<FragmentView> }

fn list(caller: SignedIn<Text>, request: Request, hunt: Str) -> FragmentList {
  database.read(request, state => all_fragments(state, caller, hunt))
}

pub fn all_fragments(state: State, caller: SignedIn<Text>, hunt: Str) -> FragmentList {
  (puzzle, today) = (access.puzzle_for(state, caller, hunt), state.today_in(hunt))
  found = puzzle.fragments_by_day(today)
  var views = List<FragmentView>()
  for day in found.keys() {
    views.push(view(puzzle, found[day], access.reading_for(state, caller, hunt, day), today))
  }

  FragmentList { fragments: views }
}

fn show(caller: SignedIn<Text>, request: Request, hunt: Str, day: Int) -> FragmentView {
  database.read(request, state => one_fragment(state, caller, hunt, day))
}

pub fn one_fragment(state: State, caller: SignedIn<Text>, hunt: Str, day: Int) -> FragmentView {
  (puzzle, today) = (access.puzzle_for(state, caller, hunt), state.today_in(hunt))
  fragment = error.found(puzzle.fragments_by_day(today).get(day))
  view(puzzle, fragment, access.reading_for(state, caller, hunt, day), today)
}

data NewReading is Json { events: Events }

fn leave_reading(
  caller: SignedIn<Text>,
  request: Request,
  hunt: Str,
  day: Int,
  new: NewReading,
) -> Response {
  change_reading(caller, request, hunt, day, new.events)
}

fn take_back_reading(caller: SignedIn<Text>, request: Request, hunt: Str, day: Int) -> Response {
  change_reading(caller, request, hunt, day, none)
}

fn change_reading(
  caller: SignedIn<Text>,
  request: Request,
  hunt: Str,
  day: Int,
  events: Events?,
) -> Response {
  sends.spend(caller)

  // A retry gets its first reply without running the change, so a member who has since been removed
  // has to be refused here.
  _ = access.player_for(database.state(), caller, hunt)
  database.write(request, caller, (state, tx) => {
    state.pass_nights(edit tx, hunt)  // The job that does this may be running late.
    http.json_of(200, save_reading(edit state, tx, caller, hunt, day, events))
  }) catch refusal {
    // A refusal saves nothing, but this one gives the verdict, so the new day has to be saved too.
    // Otherwise a clock that was set back would give the team a second chance.
    if refusal.status == 409 {
      database.change(caller, (state, tx) => state.pass_nights(edit tx, hunt))
    }

    fail refusal
  }
}

// Makes these events the team's reading for tonight, or with none, takes that back.
pub fn save_reading(
  edit state: State,
  tx: Tx,
  caller: SignedIn<Text>,
  hunt: Str,
  day: Int,
  events: Events?,
) -> FragmentView {
  player = access.player_in(state, tx, hunt)
  (puzzle, today) = (access.puzzle_for(state, caller, hunt), state.today_in(hunt))
  fragment = error.found(puzzle.fragments_by_day(today).get(day))

  status = status_of(fragment, player.reading(state, day), today)
  if status is not :open { fail too_late(status) }

  left = events.map(sent => Reading { day: today, events: sent })
  player.save_reading(edit state, day, left)
  view(puzzle, fragment, left, today)
}

fn too_late(status: Status) -> error.Error {
  error.conflict("This fragment is already {status}.", code: "{status}")
}
