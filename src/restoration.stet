// The routes for seeing the fragments, and for leaving a reading or taking it back.
import error
import json { Json }
import server/http { Request, Response, SignedIn }
import server/saved_state { Tx }
import server/verbs { Verbs }
import ./access
import ./calendar { Today }
import ./fragments { Fragment }
import ./puzzle { Puzzle }
import ./readings { Events, Reading, Status, status_of, win_for }
import ./scenes { SceneView }
import ./state { database, State }
import ./tonight
import ./window

pub fn add_routes(edit router: http.Router<Text>) {
  router.read("GET /hunts/:hunt/fragments", list)
  router.read("GET /hunts/:hunt/fragments/:day", show)
  router.write("PUT /hunts/:hunt/fragments/:day/reading", leave_reading)
  router.write("DELETE /hunts/:hunt/fragments/:day/reading", take_back_reading)
}

pub data FragmentView is Json {
  day: Int,
  last_day: Int,
  text: Text,
  status: Status,
  worth_tonight: Int?,
  points: Int,
  reading: SceneView?,
  restored: Text?,
  scene: SceneView?,
}

pub spec fn FragmentView.shows(
  self,
  puzzle: Puzzle,
  fragment: Fragment,
  left: Reading?,
  today: Today,
) -> Bool {
  @day == fragment.day
    and @last_day == min(@day + 2, 30)
    and @text == fragment.text()
    and @status == status_of(fragment, left, today)
    and (@worth_tonight is not none) == (@status is :open)
    and (if @worth_tonight is some(points) { points == fragment.lines.size * (3 + @day - today) })
    and @points == (win_for(fragment, left, today) else 0)
    and @reading == left?.scene().view()
    and @restored == puzzle.restore(fragment, today)
    and if today > @last_day { @scene == fragment.scene().view() } else { @scene is none }
}

fn view(puzzle: Puzzle, fragment: Fragment, left: Reading?, today: Today) -> FragmentView {
  claim result.shows(puzzle, fragment, left, today)

  status = status_of(fragment, left, today)
  FragmentView {
    day: fragment.day,
    last_day: window.last_day(fragment.day),
    text: fragment.text(),
    status,
    worth_tonight: if status is :open { fragment.worth(today) } else { none },
    points: win_for(fragment, left, today) else 0,
    reading: left?.scene().view(),
    restored: puzzle.restore(fragment, today),
    scene: if today > window.last_day(fragment.day) { fragment.scene().view() } else { none },
  }
}

pub data FragmentList is Json { fragments: List<FragmentView> }

fn list(caller: SignedIn<Text>, request: Request, hunt: Str) -> FragmentList {
  database.read(request, state => all_fragments(state, caller, hunt))
}

pub fn all_fragments(state: State, caller: SignedIn<Text>, hunt: Str) -> FragmentList {
  claim succeeds == access.takes_part(state, caller.id, hunt)
  claim if fails error.Error(refusal) { identical(refusal, access.outsider_refusal(state, hunt)) }
  claim if succeeds and state.puzzles.row(hunt) is some(puzzle) {
    result.shows(state, caller.id, hunt, puzzle, puzzle.fragments_by_day(state.day_of(hunt)))
  }

  (puzzle, today) = (access.puzzle_for(state, caller, hunt), state.today_in(hunt))
  found = puzzle.fragments_by_day(today)
  days = found.keys()
  var views = List<FragmentView>()
  for at, day in days {
    invariant views.size == at and every i in 0..at {
      left = access.visible_reading(state, caller.id, hunt, days[i])
      views[i].shows(puzzle, found[days[i]], left, today)
    }

    views.push(view(puzzle, found[day], access.reading_for(state, caller, hunt, day), today))
  }

  FragmentList { fragments: views }
}

// Whether the list has just these fragments, in order, each with the member's own reading.
pub spec fn FragmentList.shows(
  self,
  state: State,
  member: Str,
  hunt: Str,
  puzzle: Puzzle,
  found: Map<Int, Fragment>,
) -> Bool {
  @fragments.size == found.size and every at, day in found.keys() {
    left = access.visible_reading(state, member, hunt, day)
    @fragments[at].shows(puzzle, found[day], left, state.day_of(hunt))
  }
}

fn show(caller: SignedIn<Text>, request: Request, hunt: Str, day: Int) -> FragmentView {
  database.read(request, state => one_fragment(state, caller, hunt, day))
}

pub fn one_fragment(state: State, caller: SignedIn<Text>, hunt: Str, day: Int) -> FragmentView {
  spec takes_part = access.takes_part(state, caller.id, hunt)
  claim if fails error.Error(refusal) {
    identical(
      refusal,
      if takes_part { error.not_found() } else { access.outsider_refusal(state, hunt) },
    )
  }

  claim if takes_part and fragment_in(state, hunt, day) is some(fragment) {
    left = access.visible_reading(state, caller.id, hunt, day)
    succeeds
      and state.puzzles.row(hunt) is some(puzzle)
      and result.shows(puzzle, fragment, left, state.day_of(hunt))
  } else {
    fails
  }

  (puzzle, today) = (access.puzzle_for(state, caller, hunt), state.today_in(hunt))
  fragment = error.found(puzzle.fragments_by_day(today).get(day))
  view(puzzle, fragment, access.reading_for(state, caller, hunt, day), today)
}

// The hunt's fragment of that day, if it has been found.
pub spec fn fragment_in(state: State, hunt: Str, day: Int) -> Fragment? {
  puzzle = try state.puzzles.row(hunt)
  puzzle.fragments_by_day(state.day_of(hunt)).get(day)
}

data NewReading is Json { events: Events }

fn leave_reading(
  caller: SignedIn<Text>,
  request: Request,
  hunt: Str,
  day: Int,
  new: NewReading,
) -> Response {
  change_reading(caller, request, hunt, day, new.events)
}

fn take_back_reading(caller: SignedIn<Text>, request: Request, hunt: Str, day: Int) -> Response {
  change_reading(caller, request, hunt, day, none)
}

fn change_reading(
  caller: SignedIn<Text>,
  request: Request,
  hunt: Str,
  day: Int,
  events: Events?,
) -> Response {
  tonight.write(caller, request, hunt, (state, tx, id) => {
    http.json_of(200, save_reading(edit state, tx, caller, id, day, events))
  })
}

// Makes these events the team's reading for tonight, or with none, takes that back.
pub fn save_reading(
  edit state: State,
  tx: Tx,
  caller: SignedIn<Text>,
  hunt: Str,
  day: Int,
  events: Events?,
) -> FragmentView {
  claim if tx.user_id == caller.id {
    succeeds == (why_not_saved(old state, caller.id, hunt, day) is none)
  }

  claim if tx.user_id == caller.id and fails error.Error(refusal) {
    why_not_saved(old state, caller.id, hunt, day) is some(reason) and identical(refusal, reason)
  }

  claim if succeeds {
    today = state.day_of(hunt)
    left = access.own_reading(state, tx.user_id, hunt, day)
    left?.events == events
      and (left is none or left?.day == today)
      and state.puzzles.row(hunt) is some(puzzle)
      and fragment_in(state, hunt, day) is some(fragment)
      and result.shows(puzzle, fragment, left, today)
  }

  claim every other: Int {
    if other != day {
      access.own_reading(state, caller.id, hunt, other)
        == access.own_reading(old state, caller.id, hunt, other)
    }
  }

  player = access.player_in(state, tx, hunt)
  (puzzle, today) = (access.puzzle_for(state, caller, hunt), state.today_in(hunt))
  fragment = error.found(puzzle.fragments_by_day(today).get(day))

  status = status_of(fragment, player.reading(state, day), today)
  if status is not :open { fail too_late(status) }

  left = events.map(sent => Reading { day: today, events: sent })
  player.save_reading(edit state, day, left)
  view(puzzle, fragment, left, today)
}

fn too_late(status: Status) -> error.Error {
  error.conflict("This fragment is already {status}.", code: "{status}")
}

spec fn why_not_saved(state: State, member: Str, hunt: Str, day: Int) -> error.Error? {
  if state.hunts.row(hunt) is none or state.players.row((member, hunt)) is none {
    return access.outsider_refusal(state, hunt)
  }

  fragment = fragment_in(state, hunt, day) else return error.not_found()
  status = status_of(fragment, access.own_reading(state, member, hunt, day), state.day_of(hunt))
  if status is :open { none } else { too_late(status) }
}
