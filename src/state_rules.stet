// The rules that `State.rules` holds every change to, by subject. state.tests breaks each of them.
part of state

// Routes leave these to the store, so they're checked and not proved.
fn guard_quotas(before: State, after: State, edit tx: Tx) {
  State { hunts, teams, players, .. } = after
  tx.guard_rule(
    "a member hosts at most 100 hunts",
    hunts.count_by(it => it.host, tx.user_id) <= 100,
    message: "You already host 100 hunts.",
  )

  tx.guard_rule(
    "a hunt has at most 500 teams",
    teams.all_changes(before.teams, ((hunt, _), _, _) => teams.count_under(hunt) <= 500),
    message: "This hunt already has 500 teams.",
  )

  has_room = players.all_changes(before.players, ((_, hunt), _, place) => {
    players.count_by(it => it.team, (hunt, place?.team else return true)) <= 50
  })

  tx.guard_rule(
    "a team has at most 50 members",
    has_room,
    message: "This team already has 50 members.",
  )

  tx.guard_rule(
    "a member plays in at most 100 hunts",
    players.count_under(tx.user_id) <= 100,
    message: "You already play in 100 hunts.",
  )
}

fn keep_hunt_rules(before: State, after: State, edit tx: Tx) {
  own_hunts = after.hunts.all_new_values(before.hunts, hunt => hunt.host, id => id == tx.user_id)
  kept_own_hunts = tx.keeps_rule("a hunt's host is the member who made it", own_hunts)
  proved require kept_own_hunts

  only_time_passes = after.hunts.all_changes(before.hunts, (_, old_hunt, new_hunt) => {
    hunt = old_hunt else return true
    new_hunt == Hunt { ..hunt, calendar: hunt.calendar.advanced_to(tx.now) }
  })

  kept_only_time_passes = tx.keeps_rule("a hunt only changes as its days pass", only_time_passes)
  proved require kept_only_time_passes

  same_puzzles = after.puzzles.all_old_rows(before.puzzles, _ => false)
  kept_same_puzzles = tx.keeps_rule("a puzzle never changes", same_puzzles)
  proved require kept_same_puzzles
}

// These leave saved names alone, as some are older than the rules.
fn keep_name_rules(before: State, after: State, edit tx: Tx) {
  legible = after.hunts.all_new_values(before.hunts, hunt => hunt.title, it => is_legible(it))
    and after.teams.all_new_values(before.teams, team => team.name, it => is_legible(it))

  kept_legible = tx.keeps_rule("a new title or name is legible", legible)
  proved require kept_legible

  own_name = after.teams.all_changes(before.teams, ((hunt, _), old_team, new_team) => {
    team = new_team else return true
    old_team?.name == team.name
      or after.teams.count_by(it => it.name_key, (hunt, names.key(team.name))) <= 1
  })

  kept_own_name = tx.keeps_rule("a new team can't pass for another", own_name)
  proved require kept_own_name
}

fn keep_joining_rules(before: State, after: State, edit tx: Tx) {
  own_place = after.players.all_changes(before.players, (key, old_place, new_place) => {
    place = new_place else return true
    former = before.removals.get(key)
    key.0 == tx.user_id and old_place is none and (former is none or former == place.team)
  })

  kept_own_place = tx.keeps_rule("a member picks their own team, and never switches", own_place)
  proved require kept_own_place

  may_enter = after.players.all_changes(before.players, ((member, id), _, place) => {
    if place is none { return true }
    hunt = after.hunts.get(id) else return false
    member != hunt.host and phase_of(hunt.calendar.advanced_to(tx.now).today) is not :over
  })

  kept_may_enter = tx.keeps_rule("nobody enters their own hunt, or one that's over", may_enter)
  proved require kept_may_enter

  in_order = after.players.all_changes(before.players, ((_, hunt), _, new_place) => {
    place = new_place else return true
    before.places_on(hunt, place.team).all(earlier => earlier.arrival < place.arrival)
  })

  kept_in_order = tx.keeps_rule("whoever joins a team is its newest member", in_order)
  proved require kept_in_order
}

fn keep_code_and_removal_rules(before: State, after: State, edit tx: Tx) {
  only_code = after.teams.all_changes(before.teams, ((hunt, id), old_team, new_team) => {
    team = old_team else return true
    new_team is some(changed)
      and changed == Team { ..team, code: changed.code }
      and changed.code.owner == id
      and before.players.get((tx.user_id, hunt))?.team == id
  })

  kept_only_code = tx.keeps_rule("only a team's code changes, and only by a member", only_code)
  proved require kept_only_code

  // A member gives up their own place by deleting their account.
  by_senior = after.players.all_changes(before.players, ((member, hunt), old_place, _) => {
    place = old_place else return true
    if member == tx.user_id { return true }
    remover = before.players.get((tx.user_id, hunt)) else return false
    remover.team == place.team and remover.arrival < place.arrival
  })

  kept_by_senior = tx.keeps_rule("only an earlier teammate removes a member", by_senior)
  proved require kept_by_senior

  shut_out = after.players.all_changes(before.players, ((member, hunt), old_place, _) => {
    team = old_place?.team else return true
    after.teams.get((hunt, team))?.code != before.teams.get((hunt, team))?.code
      and (member == tx.user_id or after.removals.get((member, hunt)) == team)
  })

  kept_shut_out =
    tx.keeps_rule("whoever goes, the code changes, and a removal is recorded", shut_out)
  proved require kept_shut_out
}

// The rules on requests and readings go by the saved day, and the job that turns it may be running
// late. Nor may the same change turn it, since a refusal would then give a verdict and undo the
// day.
fn keep_dawn_rule(before: State, after: State, edit tx: Tx) {
  on_time = after.attempts.all_changes(before.attempts, (key, _, _) => before.is_on_time(tx, key.0))
    and after.readings.all_changes(before.readings, (key, _, _) => before.is_on_time(tx, key.0))

  kept_on_time = tx.keeps_rule("a request or a reading waits until today is saved", on_time)
  proved require kept_on_time
}

fn keep_request_rules(before: State, after: State, edit tx: Tx) {
  own_team = after.attempts.all_changes(before.attempts, ((hunt, team, _), _, row) => {
    after.players.get((tx.user_id, hunt))?.team == team and row?.owner == team
  })

  kept_own_team = tx.keeps_rule("only a team's members change its requests", own_team)
  proved require kept_own_team

  past_is_fixed = after.attempts.all_changes(before.attempts, ((hunt, _, _), old_row, new_row) => {
    today = after.hunts.get(hunt)?.calendar.today else return false
    reports_in(old_row, today) == reports_in(new_row, today)
  })

  kept_past_is_fixed = tx.keeps_rule("a past night never changes", past_is_fixed)
  proved require kept_past_is_fixed

  // A past night was once tonight, so with the last rule this covers every saved request.
  judged_fairly = after.attempts.all_changes(before.attempts, ((hunt, _, number), _, row) => {
    today = after.hunts.get(hunt)?.calendar.today else return false
    puzzle = after.puzzles.get(hunt) else return false
    challenge = puzzle.challenges_by_number(today).get(number) else return false
    reports_in(row, today: days_in_hunt + 1).all(attempt => {
      attempt.day < today or is_judged_fairly(attempt, puzzle, challenge, today)
    })
  })

  kept_judged_fairly =
    tx.keeps_rule("a request is for an open challenge, and has the keeper's verdict", judged_fairly)
  proved require kept_judged_fairly
}

pub fn is_judged_fairly(
  attempt: Attempt,
  puzzle: Puzzle,
  challenge: Challenge,
  today: Today,
) -> Bool {
  attempt.day == today
    and window.is_open(challenge.day, today)
    and attempt.outcome == puzzle.carry_out(attempt.text, challenge)
    and attempt.worth == challenge.worth(today)
}

fn reports_in(row: Private<Attempts>?, today: Today) -> List<Attempt> {
  open_as_owner(row else return []).reports(today)
}

fn keep_reading_rules(before: State, after: State, edit tx: Tx) {
  own_readings = after.readings.all_changes(before.readings, ((hunt, team, _), _, row) => {
    after.players.get((tx.user_id, hunt))?.team == team and (row is none or row?.owner == team)
  })

  kept_own_readings = tx.keeps_rule("only a team's members change its readings", own_readings)
  proved require kept_own_readings

  before_dawn = after.readings.all_changes(before.readings, ((id, _, _), old_row, _) => {
    hunt = after.hunts.get(id) else return false
    open_as_owner(old_row else return true).day >= hunt.calendar.advanced_to(tx.now).today
  })

  kept_before_dawn = tx.keeps_rule("a reading is final once its dawn has come", before_dawn)
  proved require kept_before_dawn

  while_open = after.readings.all_changes(before.readings, ((id, _, day), _, new_row) => {
    night = open_as_owner(new_row else return true).day
    hunt = after.hunts.get(id) else return false
    puzzle = after.puzzles.get(id) else return false
    fragment = puzzle.fragments_by_day(night).get(day) else return false
    night == hunt.calendar.advanced_to(tx.now).today and night <= window.last_day(fragment.day)
  })

  kept_while_open = tx.keeps_rule("a reading is for tonight, and an open fragment", while_open)
  proved require kept_while_open
}

// Opens any team's row, for a rule or a claim. A claim in main.stet keeps routes from calling it.
pub fn open_as_owner<T>(stored: Private<T>) -> read T {
  stored.read(private_rows.read_as(stored.owner)) else panic("its owner can read a row")
}
