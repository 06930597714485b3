// The routes for reading the challenges, sending the keeper requests, and seeing what he did.
import error
import json { Json }
import server/http { Request, Response, SignedIn }
import server/verbs { Verbs }
import ./access
import ./attempts { Attempt, Attempts, RequestText, Status, worth }
import ./calendar { Today }
import ./challenges { Challenge }
import ./keeper { Confusion }
import ./scenes { SceneView }
import ./state { database }

pub fn add_routes(edit router: http.Router<Text>) {
  router.read("GET /hunts/:hunt/challenges", list)
  router.read("GET /hunts/:hunt/challenges/:number", show)
  router.write("PUT /hunts/:hunt/challenges/:number/request", leave_request)
}

type Verdict = as_requested | other_scene | not_understood

data Report {
  day: Int,
  text: Text,
  verdict: Verdict,
  arranged: SceneView? = none,
  confusion: Confusion? = none,
}

fn report(attempt: Attempt) -> Report {
  Attempt { day, text, outcome, .. } = attempt
  match outcome {
    :as_requested(scene) => Report { day, text, verdict: :as_requested, arranged: scene.view() }
    :other_scene(scene) => Report { day, text, verdict: :other_scene, arranged: scene.view() }
    :not_understood(confusion) => Report { day, text, verdict: :not_understood, confusion }
  }
}

data ChallengeView is Json {
  number: Int,
  day: Int,
  last_day: Int,
  scene: SceneView,
  status: Status,
  worth_tonight: Int?,
  points: Int,
  waiting: Text?,
  reports: List<Report>,
}

fn view(number: Int, challenge: Challenge, sent: Attempts, today: Today) -> ChallengeView {
  status = sent.status(challenge, today)
  ChallengeView {
    number,
    day: challenge.day,
    last_day: challenge.last_day(),
    scene: challenge.goal().view(),
    status,
    worth_tonight: if status is :open { worth(challenge, today) } else { none },
    points: sent.winner(today)?.worth else 0,
    waiting: sent.waiting(today),
    reports: sent.reports(today).map(report),
  }
}

data ChallengeList is Json { challenges: List<ChallengeView> }

fn list(caller: SignedIn<Text>, request: Request, hunt: Str) -> ChallengeList {
  database.read(request, state => {
    (puzzle, today) = (access.puzzle_for(state, caller, hunt), state.today_in(hunt))
    views = puzzle.challenges_by_number(today).map((number, challenge) => {
      view(number, challenge, access.attempts_for(state, caller, hunt, number), today)
    })

    ChallengeList { challenges: views }
  })
}

fn show(caller: SignedIn<Text>, request: Request, hunt: Str, number: Int) -> ChallengeView {
  database.read(request, state => {
    (puzzle, today) = (access.puzzle_for(state, caller, hunt), state.today_in(hunt))
    challenge = error.found(puzzle.challenges_by_number(today).get(number))
    view(number, challenge, access.attempts_for(state, caller, hunt, number), today)
  })
}

data NewRequest is Json { text: RequestText }

fn leave_request(
  caller: SignedIn<Text>,
  request: Request,
  hunt: Str,
  number: Int,
  new: NewRequest,
) -> Response {
  database.write(request, caller, (state, tx) => {
    player = access.player_in(state, tx, hunt)
    state.pass_nights(edit tx, hunt)  // The job that does this may be running late.
    (puzzle, today) = (access.puzzle_for(state, caller, hunt), state.today_in(hunt))
    challenge = error.found(puzzle.challenges_by_number(today).get(number))

    var sent = player.attempts(state, number)
    if not sent.send(challenge, today, new.text, puzzle.carry_out(new.text, challenge)) {
      status = sent.status(challenge, today)
      fail error.conflict("This challenge is already {status}.", code: "{status}")
    }

    player.save_attempts(edit state, number, sent)
    http.json_of(200, view(number, challenge, sent, today))
  })
}
