// The routes for seeing the fragments.
import error
import json { Json }
import server/http { Request, SignedIn }
import server/verbs { Verbs }
import ./access
import ./calendar { Today }
import ./fragments { Fragment }
import ./puzzle { Puzzle }
import ./scenes { SceneView }
import ./state { database, State }

pub fn add_routes(edit router: http.Router<Text>) {
  router.read("GET /hunts/:hunt/fragments", list)
  router.read("GET /hunts/:hunt/fragments/:day", show)
}

pub data FragmentView is Json {
  day: Int,
  last_day: Int,
  text: Text,
  restored: Text?,
  scene: SceneView?,
}

fn view(puzzle: Puzzle, fragment: Fragment, today: Today) -> FragmentView {
  FragmentView {
    day: fragment.day,
    last_day: fragment.last_day(),
    text: fragment.text(),
    restored: puzzle.restore(fragment, today),
    scene: if today > fragment.last_day() { fragment.scene().view() } else { none },
  }
}

pub data FragmentList is Json { fragments: List<FragmentView> }

fn list(caller: SignedIn<Text>, request: Request, hunt: Str) -> FragmentList {
  database.read(request, state => all_fragments(state, caller, hunt))
}

pub fn all_fragments(state: State, caller: SignedIn<Text>, hunt: Str) -> FragmentList {
  (puzzle, today) = (access.puzzle_for(state, caller, hunt), state.today_in(hunt))
  found = puzzle.fragments_by_day(today)
  var views = List<FragmentView>()
  for day in found.keys() { views.push(view(puzzle, found[day], today)) }
  FragmentList { fragments: views }
}

fn show(caller: SignedIn<Text>, request: Request, hunt: Str, day: Int) -> FragmentView {
  database.read(request, state => one_fragment(state, caller, hunt, day))
}

pub fn one_fragment(state: State, caller: SignedIn<Text>, hunt: Str, day: Int) -> FragmentView {
  (puzzle, today) = (access.puzzle_for(state, caller, hunt), state.today_in(hunt))
  fragment = error.found(puzzle.fragments_by_day(today).get(day))
  view(puzzle, fragment, today)
}
