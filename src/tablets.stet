// The routes for reading the inscriptions.
import error
import json { Json }
import server/http { Request, SignedIn }
import server/verbs { Verbs }
import ./access
import ./calendar { Day, days_in_hunt }
import ./keeper { Inscription }
import ./scenes { SceneView }
import ./state { database }

pub fn add_routes(edit router: http.Router<Text>) {
  router.read("GET /hunts/:hunt/tablets", list_tablets)
  router.read("GET /hunts/:hunt/tablets/:day", show_tablets)
}

data InscriptionView { text: Text, scene: SceneView }
data DayView is Json { day: Int, inscriptions: List<InscriptionView> }
data DayList is Json { days: List<DayView> }

fn view_day(day: Day, inscriptions: [Inscription]) -> DayView {
  views = inscriptions.map(it => InscriptionView { text: it.text, scene: it.scene.view() })
  DayView { day, inscriptions: views }
}

fn list_tablets(caller: SignedIn<Text>, request: Request, hunt: Str) -> DayList {
  database.read(request, state => {
    (puzzle, today) = (access.puzzle_for(state, caller, hunt), state.today_in(hunt))
    var days = List<DayView>()
    for day in 1..=days_in_hunt {
      days.push(view_day(day, puzzle.inscriptions(day, today) else break))
    }

    DayList { days }
  })
}

fn show_tablets(caller: SignedIn<Text>, request: Request, hunt: Str, day: Day) -> DayView {
  database.read(request, state => {
    puzzle = access.puzzle_for(state, caller, hunt)
    view_day(day, error.found(puzzle.inscriptions(day, state.today_in(hunt))))
  })
}
