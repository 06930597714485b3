// The routes for hosting a hunt and looking it up, and the job that brings each new day.
import error
import json { Json }
import server/http { Created, Reply, Request, Response, SignedIn }
import server/jobs
import server/verbs { Verbs }
import ./calendar { Calendar, Day, DaySeconds, Phase, phase_of }
import ./puzzle { Puzzle }
import ./state { database, Hunt, NewName, State }

pub fn add_routes(edit router: http.Router<Text>) {
  router.write("POST /hunts", create)
  router.read("GET /hunts", list)
  router.read("GET /hunts/:hunt", show)
  router.background(() => {
    jobs.when_due(database, state => state.hunts.times(it => it.next_dawn), State.pass_nights)
  })
}

data HuntView {
  id: Text,
  title: Text,
  phase: Phase,
  day: Day?,
  starts_at: Moment,
  day_seconds: Int,
  next_dawn: Moment?,
}

HuntView is Json { writes_null = true }

fn view(id: Str, hunt: Hunt) -> HuntView {
  HuntView {
    id,
    title: hunt.title,
    phase: phase_of(hunt.calendar.today),
    day: Day.of(hunt.calendar.today),
    starts_at: hunt.calendar.starts_at,
    day_seconds: hunt.calendar.day_seconds,
    next_dawn: hunt.calendar.next_dawn(),
  }
}

const longest_wait = 24h * 3_653

data NewHunt is Json {
  title: NewName,
  seed: Int,
  starts_at: Moment?,
  day_seconds: DaySeconds = 86_400,
}

fn create(caller: SignedIn<Text>, request: Request, new: NewHunt) -> Response {
  // This comes before the change, so that other writers don't wait for it.
  puzzle = Puzzle(caller.id, new.seed) catch _ {
    fail error.bad_request("That seed makes no hunt, so pick another.", code: "bad_seed")
  }

  database.write(request, caller, (state, tx) => {
    starts_at = new.starts_at else tx.now
    error.check(
      tx.now <= starts_at <= tx.now + longest_wait,
      "A hunt has to start in the next ten years.",
      code: "bad_start",
    )

    id = tx.new_id()
    calendar = Calendar(starts_at, new.day_seconds).advanced_to(tx.now)
    hunt = Hunt { host: tx.user_id, title: new.title, calendar }
    state.hunts.insert(id, hunt)
    state.puzzles.insert(id, puzzle)
    Created(view(id, hunt)).respond()
  })
}

data HuntList is Json { hosting: List<HuntView>, playing: List<HuntView> }

fn list(caller: SignedIn<Text>, request: Request) -> HuntList {
  database.read(request, state => {
    hosted = state.hunts.all_with_key(it => it.host, caller.id).to_list()
    played = state.hunts.get_all(state.players.all().under(caller.id).keys().map(key => copy key.1))
    HuntList {
      hosting: hosted.map(((id, hunt)) => view(id, hunt)),
      playing: played.map(((id, hunt)) => view(id, hunt)),
    }
  })
}

// Hunts aren't listed for strangers. A host invites players by giving them the id.
fn show(_: SignedIn<Text>, request: Request, hunt: Str) -> HuntView {
  database.read(request, state => view(hunt, error.found(state.hunts.get(hunt))))
}
