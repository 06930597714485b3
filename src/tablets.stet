// The routes for reading the inscriptions.
import error
import json { Json }
import server/http { Request, SignedIn }
import server/verbs { Verbs }
import ./access
import ./calendar { Day, Today, days_in_hunt }
import ./keeper { Inscription }
import ./puzzle { Puzzle }
import ./scenes { SceneView }
import ./state { database, State }

pub fn add_routes(edit router: http.Router<Text>) {
  router.read("GET /hunts/:hunt/tablets", list_tablets)
  router.read("GET /hunts/:hunt/tablets/:day", show_tablets)
}

pub data InscriptionView { text: Text, scene: SceneView }
pub data DayView is Json { day: Int, inscriptions: List<InscriptionView> }
pub data DayList is Json { days: List<DayView> }

fn view_day(day: Day, inscriptions: [Inscription]) -> DayView {
  views = inscriptions.map(it => InscriptionView { text: it.text, scene: it.scene.view() })
  DayView { day, inscriptions: views }
}

fn list_tablets(caller: SignedIn<Text>, request: Request, hunt: Str) -> DayList {
  database.read(request, state => all_days(state, caller, hunt))
}

pub fn all_days(state: State, caller: SignedIn<Text>, hunt: Str) -> DayList {
  claim succeeds == access.takes_part(state, caller.id, hunt)
  claim if succeeds { result.days.size == min(state.day_of(hunt), 30) }
  claim if succeeds and state.puzzles.row(hunt) is some(puzzle) {
    every day in 1..=result.days.size {
      shown = result.days[day - 1]
      shown.day == day
        and puzzle.inscriptions(day, state.day_of(hunt)) is some(found)
        and shown.inscriptions.size == found.size
        and every at, inscription in found { shown.inscriptions[at].text == inscription.text }
    }
  }

  view_days(access.puzzle_for(state, caller, hunt), state.today_in(hunt))
}

fn view_days(puzzle: Puzzle, today: Today) -> DayList {
  claim result.days.size == min(today, 30)
  claim every at, shown in result.days {
    puzzle.inscriptions(at + 1, today) is some(found) and shown == view_day(at + 1, found)
  }

  var days = List<DayView>()
  for day in 1..=days_in_hunt {
    days.push(view_day(day, puzzle.inscriptions(day, today) else break))
  }

  DayList { days }
}

fn show_tablets(caller: SignedIn<Text>, request: Request, hunt: Str, day: Day) -> DayView {
  database.read(request, state => one_day(state, caller, hunt, day))
}

pub fn one_day(state: State, caller: SignedIn<Text>, hunt: Str, day: Day) -> DayView {
  claim succeeds == (access.takes_part(state, caller.id, hunt) and day <= state.day_of(hunt))

  puzzle = access.puzzle_for(state, caller, hunt)
  view_day(day, error.found(puzzle.inscriptions(day, state.today_in(hunt))))
}
