// The routes for reading the challenges, sending the keeper requests, and seeing what he did.
import error
import json { Json }
import server/http { Request, Response, SignedIn }
import server/saved_state { Tx }
import server/verbs { Verbs }
import ./access
import ./attempts { Attempt, Attempts, RequestText, Status }
import ./calendar { Today }
import ./challenges { Challenge }
import ./keeper { Confusion }
import ./scenes { SceneView }
import ./state { database, is_judged_fairly, State }
import ./tonight
import ./window

pub fn add_routes(edit router: http.Router<Text>) {
  router.read("GET /hunts/:hunt/challenges", list)
  router.read("GET /hunts/:hunt/challenges/:number", show)
  router.write("PUT /hunts/:hunt/challenges/:number/request", leave_request)
}

pub type Verdict = as_requested | other_scene | not_understood

pub data Report {
  day: Int,
  text: Text,
  verdict: Verdict,
  arranged: SceneView? = none,
  confusion: Confusion? = none,
}

fn report(attempt: Attempt) -> Report {
  Attempt { day, text, outcome, .. } = attempt
  match outcome {
    :as_requested(scene) => Report { day, text, verdict: :as_requested, arranged: scene.view() }
    :other_scene(scene) => Report { day, text, verdict: :other_scene, arranged: scene.view() }
    :not_understood(confusion) => Report { day, text, verdict: :not_understood, confusion }
  }
}

pub data ChallengeView is Json {
  number: Int,
  day: Int,
  last_day: Int,
  scene: SceneView,
  status: Status,
  worth_tonight: Int?,
  points: Int,
  waiting: Text?,
  reports: List<Report>,
}

pub spec fn ChallengeView.shows(
  self,
  number: Int,
  challenge: Challenge,
  sent: Attempts,
  today: Today,
) -> Bool {
  @number == number
    and @day == challenge.day
    and @last_day == min(@day + 2, 30)
    and @scene == challenge.goal().view()
    and @status == sent.status(challenge, today)
    and (@worth_tonight is not none) == (@status is :open)
    and (if @worth_tonight is some(points) { points == challenge.answer.size * (3 + @day - today) })
    and @points == (sent.winner(today)?.worth else 0)
    and @waiting == sent.waiting(today)
    and @reports == sent.reports(today).map(report)
}

fn view(number: Int, challenge: Challenge, sent: Attempts, today: Today) -> ChallengeView {
  claim result.shows(number, challenge, sent, today)

  status = sent.status(challenge, today)
  ChallengeView {
    number,
    day: challenge.day,
    last_day: window.last_day(challenge.day),
    scene: challenge.goal().view(),
    status,
    worth_tonight: if status is :open { challenge.worth(today) } else { none },
    points: sent.winner(today)?.worth else 0,
    waiting: sent.waiting(today),
    reports: sent.reports(today).map(report),
  }
}

pub data ChallengeList is Json { challenges: List<ChallengeView> }

fn list(caller: SignedIn<Text>, request: Request, hunt: Str) -> ChallengeList {
  database.read(request, state => all_challenges(state, caller, hunt))
}

pub fn all_challenges(state: State, caller: SignedIn<Text>, hunt: Str) -> ChallengeList {
  claim succeeds == access.takes_part(state, caller.id, hunt)
  claim if succeeds and state.puzzles.row(hunt) is some(puzzle) {
    today = state.day_of(hunt)
    result.shows(state, caller.id, hunt, puzzle.challenges_by_number(today), today)
  }

  (puzzle, today) = (access.puzzle_for(state, caller, hunt), state.today_in(hunt))
  found = puzzle.challenges_by_number(today)
  numbers = found.keys()
  var views = List<ChallengeView>()
  for at, number in numbers {
    invariant views.size == at and every i in 0..at {
      sent = access.visible_attempts(state, caller.id, hunt, numbers[i])
      views[i].shows(numbers[i], found[numbers[i]], sent, today)
    }

    views.push(view(number, found[number], access.attempts_for(state, caller, hunt, number), today))
  }

  ChallengeList { challenges: views }
}

// Whether the list has just these challenges, in order, each with the member's own requests.
pub spec fn ChallengeList.shows(
  self,
  state: State,
  member: Str,
  hunt: Str,
  challenges: Map<Int, Challenge>,
  today: Today,
) -> Bool {
  @challenges.size == challenges.size and every at, number in challenges.keys() {
    sent = access.visible_attempts(state, member, hunt, number)
    @challenges[at].shows(number, challenges[number], sent, today)
  }
}

fn show(caller: SignedIn<Text>, request: Request, hunt: Str, number: Int) -> ChallengeView {
  database.read(request, state => one_challenge(state, caller, hunt, number))
}

pub fn one_challenge(
  state: State,
  caller: SignedIn<Text>,
  hunt: Str,
  number: Int,
) -> ChallengeView {
  claim if fails error.Error(refusal) {
    identical(
      refusal,
      if access.takes_part(state, caller.id, hunt) {
        error.not_found()
      } else {
        access.outsider_refusal(state, hunt)
      },
    )
  }

  claim if access.takes_part(state, caller.id, hunt)
      and challenge_in(state, hunt, number) is some(challenge) {
    sent = access.visible_attempts(state, caller.id, hunt, number)
    succeeds and result.shows(number, challenge, sent, state.day_of(hunt))
  } else {
    fails
  }

  (puzzle, today) = (access.puzzle_for(state, caller, hunt), state.today_in(hunt))
  challenge = error.found(puzzle.challenges_by_number(today).get(number))
  view(number, challenge, access.attempts_for(state, caller, hunt, number), today)
}

// The hunt's challenge of that number, if it has been set.
pub spec fn challenge_in(state: State, hunt: Str, number: Int) -> Challenge? {
  puzzle = try state.puzzles.row(hunt)
  puzzle.challenges_by_number(state.day_of(hunt)).get(number)
}

data NewRequest is Json { text: RequestText }

fn leave_request(
  caller: SignedIn<Text>,
  request: Request,
  hunt: Str,
  number: Int,
  new: NewRequest,
) -> Response {
  tonight.write(caller, request, hunt, (state, tx, id) => {
    http.json_of(200, save_request(edit state, tx, caller, id, number, new.text))
  })
}

// `State.rules` sees that what's saved is fair. These claims see that a fair request is saved, and
// say what the sender is told.
pub fn save_request(
  edit state: State,
  tx: Tx,
  caller: SignedIn<Text>,
  hunt: Str,
  number: Int,
  text: RequestText,
) -> ChallengeView {
  claim if tx.user_id == caller.id { succeeds == may_send(old state, caller.id, hunt, number) }
  claim if succeeds and tx.user_id == caller.id {
    today = state.day_of(hunt)
    sent = access.own_attempts(state, caller.id, hunt, number)
    sent.waiting(today) == text and result.waiting == text
  }

  claim if succeeds and tx.user_id == caller.id {
    today = state.day_of(hunt)
    sent = access.own_attempts(state, caller.id, hunt, number)
    sent.reports(today) == access.own_attempts(old state, caller.id, hunt, number).reports(today)
      and challenge_in(state, hunt, number) is some(challenge)
      and result.shows(number, challenge, sent, today)
  }

  claim if tx.user_id == caller.id and fails error.Error(refusal) {
    identical(refusal, why_not_sent(old state, caller.id, hunt, number))
  }

  // The proof of the store's rule on verdicts rests on this.
  claim if succeeds {
    today = state.day_of(hunt)
    state.puzzles.row(hunt) is some(puzzle)
      and challenge_in(state, hunt, number) is some(challenge)
      and every attempt in access.own_attempts(state, tx.user_id, hunt, number).reports(31) {
        attempt.day < today or is_judged_fairly(attempt, puzzle, challenge, today)
      }
  }

  claim every other: Int {
    if other != number {
      access.own_attempts(state, caller.id, hunt, other)
        == access.own_attempts(old state, caller.id, hunt, other)
    }
  }

  player = access.player_in(state, tx, hunt)
  (puzzle, today) = (access.puzzle_for(state, caller, hunt), state.today_in(hunt))
  challenge = error.found(puzzle.challenges_by_number(today).get(number))

  var sent = player.attempts(state, number)

  // allow(slow-guard): it looks at three saved attempts at most, one for each of the nights
  if not sent.send(challenge, today, text, puzzle.carry_out(text, challenge)) {
    fail too_late(sent.status(challenge, today))
  }

  prove sent.waiting(today) == text
  player.save_attempts(edit state, number, sent)
  prove identical(access.own_attempts(state, tx.user_id, hunt, number), sent)
  view(number, challenge, sent, today)
}

fn too_late(status: Status) -> error.Error {
  error.conflict("This challenge is already {status}.", code: "{status}")
}

spec fn why_not_sent(state: State, member: Str, hunt: Str, number: Int) -> error.Error {
  if state.hunts.row(hunt) is none or state.players.row((member, hunt)) is none {
    return access.outsider_refusal(state, hunt)
  }

  today = state.day_of(hunt)
  challenge = challenge_in(state, hunt, number) else return error.not_found()
  too_late(access.own_attempts(state, member, hunt, number).status(challenge, today))
}

// Whether the member is on a team, and this is one of the challenge's three nights, and the team
// hasn't solved it on an earlier one.
pub spec fn may_send(state: State, member: Str, hunt: Str, number: Int) -> Bool {
  today = state.day_of(hunt)
  state.hunts.row(hunt) is not none
    and state.players.row((member, hunt)) is not none
    and challenge_in(state, hunt, number) is some(challenge)
    and today <= min(challenge.day + 2, 30)
    and access.own_attempts(state, member, hunt, number).winner(today) is none
}
