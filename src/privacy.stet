// Proves that no reply depends on what its caller may not know yet, or at all. Nothing calls this
// code. Each function makes one route's reply from two States, and compares the two.
part proofs/privacy

import error
import server/http { SignedIn }
import server/saved_state { Tx }
import ./access
import ./attempts { Attempts, RequestText }
import ./calendar { Day, Today }
import ./challenges { Challenge }
import ./fragments { Fragment }
import ./puzzle { Puzzle }
import ./readings { Events, Reading }
import ./requests
import ./restoration { FragmentList, FragmentView }
import ./search
import ./solution
import ./standings
import ./state { State }
import ./tablets

// Whether two States differ only in what this member mustn't learn of this hunt.
spec fn look_alike(a: State, b: State, member: Str, hunt: Str) -> Bool {
  today = a.day_of(hunt)
  identical(a.hunts, b.hunts)
    and identical(a.teams, b.teams)
    and identical(a.players, b.players)
    and a.puzzles.row(hunt) is some(first)
    and b.puzzles.row(hunt) is some(second)
    and have_shown_the_same(first, second, today)
    and have_the_same_fragments(first, second, today)
    and have_the_same_totals(a, b, hunt, today)
    and (every day: Int {
      left = access.own_reading(a, member, hunt, day)
      left == access.own_reading(b, member, hunt, day)
        and is_judged_alike(
          left,
          first.fragments_by_day(today).get(day),
          second.fragments_by_day(today).get(day),
          today,
        )
    })
    and every number: Int {
      have_the_same_reports(
        access.own_attempts(a, member, hunt, number),
        access.own_attempts(b, member, hunt, number),
        today,
      )
    }
}

// Until the end, the languages, the answers, and the later tablets and challenges may all differ.
spec fn have_shown_the_same(a: Puzzle, b: Puzzle, today: Today) -> Bool {
  (first, second) = (a.challenges_by_number(today), b.challenges_by_number(today))
  (today <= 30 or identical(a, b))
    and first.keys() == second.keys()
    and (every number: Int { ask_the_same(first.get(number), second.get(number)) })
    and every day in 1..=min(today, 30) { a.inscriptions(day, today) == b.inscriptions(day, today) }
}

spec fn ask_the_same(a: Challenge?, b: Challenge?) -> Bool {
  a?.day == b?.day and a?.goal() == b?.goal()
}

spec fn have_the_same_fragments(a: Puzzle, b: Puzzle, today: Today) -> Bool {
  (first, second) = (a.fragments_by_day(today), b.fragments_by_day(today))
  first.keys() == second.keys()
    and every day: Int { are_worn_alike(a, b, first.get(day), second.get(day), today) }
}

// Until its last night has passed, a fragment's sentences may differ in all but their number.
spec fn are_worn_alike(p: Puzzle, q: Puzzle, a: Fragment?, b: Fragment?, today: Today) -> Bool {
  first = a else return b is none
  second = b else return false
  first.day == second.day
    and first.text() == second.text()
    and first.lines.size == second.lines.size
    and if today > min(first.day + 2, 30) {
      first.scene() == second.scene() and p.restore(first, today) == q.restore(second, today)
    }
}

// Tonight's reading may be right for one fragment and wrong for the other.
spec fn is_judged_alike(left: Reading?, a: Fragment?, b: Fragment?, today: Today) -> Bool {
  if left is some(reading) and reading.day < today and a is some(first) and b is some(second) {
    reading.is_right_for(first) == reading.is_right_for(second)
  }
}

// Other teams' requests and readings may differ in any other way.
spec fn have_the_same_totals(a: State, b: State, hunt: Str, today: Today) -> Bool {
  every team: Text {
    (first, second) =
      (standings.wins_of(a, hunt, team, today), standings.wins_of(b, hunt, team, today))
    first_read = standings.fragment_wins_of(a, hunt, team)
    second_read = standings.fragment_wins_of(b, hunt, team)
    points_in(first) + points_in(first_read) == points_in(second) + points_in(second_read)
      and first.count(won => won is not none) == second.count(won => won is not none)
      and first_read.count(won => won is not none) == second_read.count(won => won is not none)
  }
}

spec fn points_in(wins: [Int?]) -> Int { wins.sum(won => won else 0) }

// What the keeper will do with tonight's request may differ.
spec fn have_the_same_reports(a: Attempts, b: Attempts, today: Today) -> Bool {
  a.reports(today) == b.reports(today) and a.waiting(today) == b.waiting(today)
}

// A refusal could give a secret away too, so it's compared as a reply is.
type Response<T> = replied(T) | refused(error.Error)

fn response<T>(reply: fn() -> T fails error.Error) -> Response<T> {
  :replied(reply() catch refusal { return :refused(refusal) })
}

pub fn all_days_keeps_secrets(
  a: State,
  b: State,
  caller: SignedIn<Text>,
  hunt: Str,
) -> ProofOnly<Bool> fails nothing {
  proved require look_alike(a, b, caller.id, hunt)
  claim result

  first = response(() => tablets.all_days(a, caller, hunt))
  second = response(() => tablets.all_days(b, caller, hunt))
  proof_only(identical(first, second))
}

pub fn one_day_keeps_secrets(
  a: State,
  b: State,
  caller: SignedIn<Text>,
  hunt: Str,
  day: Day,
) -> ProofOnly<Bool> fails nothing {
  proved require look_alike(a, b, caller.id, hunt)
  claim result

  first = response(() => tablets.one_day(a, caller, hunt, day))
  second = response(() => tablets.one_day(b, caller, hunt, day))
  proof_only(identical(first, second))
}

pub fn all_challenges_keeps_secrets(
  a: State,
  b: State,
  caller: SignedIn<Text>,
  hunt: Str,
) -> ProofOnly<Bool> fails nothing {
  proved require look_alike(a, b, caller.id, hunt)
  claim result

  first = response(() => requests.all_challenges(a, caller, hunt))
  second = response(() => requests.all_challenges(b, caller, hunt))
  if first is :replied(x) and second is :replied(y) {
    spec today = a.day_of(hunt)
    proof if a.puzzles.row(hunt) is some(p) and b.puzzles.row(hunt) is some(q) {
      lists_agree(
        x,
        y,
        a,
        b,
        caller.id,
        hunt,
        p.challenges_by_number(today),
        q.challenges_by_number(today),
        today,
      )
    }
  }

  proof_only(identical(first, second))
}

pub fn one_challenge_keeps_secrets(
  a: State,
  b: State,
  caller: SignedIn<Text>,
  hunt: Str,
  number: Int,
) -> ProofOnly<Bool> fails nothing {
  proved require look_alike(a, b, caller.id, hunt)
  claim result

  first = response(() => requests.one_challenge(a, caller, hunt, number))
  second = response(() => requests.one_challenge(b, caller, hunt, number))
  proof if first is :replied(x)
      and second is :replied(y)
      and requests.challenge_in(a, hunt, number) is some(c)
      and requests.challenge_in(b, hunt, number) is some(d) {
    views_agree(
      x,
      y,
      number,
      c,
      d,
      access.visible_attempts(a, caller.id, hunt, number),
      access.visible_attempts(b, caller.id, hunt, number),
      a.day_of(hunt),
    )
  }

  proof_only(identical(first, second))
}

pub fn tally_keeps_secrets(a: State, b: State, caller: SignedIn<Text>, hunt: Str) -> ProofOnly<Bool>
    fails nothing {
  proved require look_alike(a, b, caller.id, hunt)
  claim result

  first = response(() => standings.tally_for(a, caller, hunt))
  second = response(() => standings.tally_for(b, caller, hunt))
  if first is :replied(x) and second is :replied(y) { return proof_only(x == y) }
  proof_only(identical(first, second))
}

pub fn standings_keep_secrets(
  a: State,
  b: State,
  caller: SignedIn<Text>,
  hunt: Str,
  tally_a: standings.Tally,
  tally_b: standings.Tally,
) -> ProofOnly<Bool> fails nothing {
  proved require look_alike(a, b, caller.id, hunt)
  proved require standings.is_true_tally(tally_a, a, hunt)
    and standings.is_true_tally(tally_b, b, hunt)
  claim result

  first = response(() => standings.standings_of(a, caller, hunt, tally_a))
  second = response(() => standings.standings_of(b, caller, hunt, tally_b))
  spec today = a.day_of(hunt)
  prove every x: List<standings.Score> {
    every y: List<standings.Score> {
      if standings.are_totals(x, a, hunt, today) and standings.are_totals(y, b, hunt, today) {
        x == y
      }
    }
  } by {
    scores_agree(x, y, a, b, hunt, today)
  }

  proof_only(identical(first, second))
}

pub fn solution_keeps_secrets(
  a: State,
  b: State,
  caller: SignedIn<Text>,
  hunt: Str,
) -> ProofOnly<Bool> fails nothing {
  proved require look_alike(a, b, caller.id, hunt)
  claim result

  first = response(() => solution.solution_of(a, caller, hunt))
  second = response(() => solution.solution_of(b, caller, hunt))
  prove (first is :replied(_)) == (second is :replied(_))  // The hunt is over in both or neither.
  proof_only(identical(first, second))
}

pub fn save_request_keeps_secrets(
  edit a: State,
  edit b: State,
  tx: Tx,
  caller: SignedIn<Text>,
  hunt: Str,
  number: Int,
  text: RequestText,
) -> ProofOnly<Bool> fails nothing {
  proved require tx.user_id == caller.id and look_alike(a, b, caller.id, hunt)
  claim result

  first = response(() => requests.save_request(edit a, tx, caller, hunt, number, text))
  second = response(() => requests.save_request(edit b, tx, caller, hunt, number, text))
  prove (first is :replied(_)) == (second is :replied(_))
  prove if first is :refused(_) { identical(first, second) }
  proof if first is :replied(x)
      and second is :replied(y)
      and requests.challenge_in(a, hunt, number) is some(c)
      and requests.challenge_in(b, hunt, number) is some(d) {
    views_agree(
      x,
      y,
      number,
      c,
      d,
      access.own_attempts(a, caller.id, hunt, number),
      access.own_attempts(b, caller.id, hunt, number),
      a.day_of(hunt),
    )
  }

  proof_only(identical(first, second))
}

pub fn all_fragments_keeps_secrets(
  a: State,
  b: State,
  caller: SignedIn<Text>,
  hunt: Str,
) -> ProofOnly<Bool> fails nothing {
  proved require look_alike(a, b, caller.id, hunt)
  claim result

  first = response(() => restoration.all_fragments(a, caller, hunt))
  second = response(() => restoration.all_fragments(b, caller, hunt))
  if first is :replied(x) and second is :replied(y) {
    spec today = a.day_of(hunt)
    proof if a.puzzles.row(hunt) is some(p) and b.puzzles.row(hunt) is some(q) {
      fragment_lists_agree(
        x,
        y,
        a,
        b,
        caller.id,
        hunt,
        p,
        q,
        p.fragments_by_day(today),
        q.fragments_by_day(today),
      )
    }
  }

  proof_only(identical(first, second))
}

pub fn one_fragment_keeps_secrets(
  a: State,
  b: State,
  caller: SignedIn<Text>,
  hunt: Str,
  day: Int,
) -> ProofOnly<Bool> fails nothing {
  proved require look_alike(a, b, caller.id, hunt)
  claim result

  first = response(() => restoration.one_fragment(a, caller, hunt, day))
  second = response(() => restoration.one_fragment(b, caller, hunt, day))
  proof if first is :replied(x)
      and second is :replied(y)
      and a.puzzles.row(hunt) is some(p)
      and b.puzzles.row(hunt) is some(q)
      and restoration.fragment_in(a, hunt, day) is some(f)
      and restoration.fragment_in(b, hunt, day) is some(g) {
    spec left = access.visible_reading(a, caller.id, hunt, day)
    fragment_views_agree(x, y, p, q, f, g, left, a.day_of(hunt))
  }

  proof_only(identical(first, second))
}

pub fn save_reading_keeps_secrets(
  edit a: State,
  edit b: State,
  tx: Tx,
  caller: SignedIn<Text>,
  hunt: Str,
  day: Int,
  events: Events?,
) -> ProofOnly<Bool> fails nothing {
  proved require tx.user_id == caller.id and look_alike(a, b, caller.id, hunt)
  claim result

  first = response(() => restoration.save_reading(edit a, tx, caller, hunt, day, events))
  second = response(() => restoration.save_reading(edit b, tx, caller, hunt, day, events))
  prove (first is :replied(_)) == (second is :replied(_))

  proof_only(identical(first, second))
}

pub fn search_keeps_secrets(
  a: State,
  b: State,
  caller: SignedIn<Text>,
  hunt: Str,
  phrase: Str,
) -> ProofOnly<Bool> fails nothing {
  proved require look_alike(a, b, caller.id, hunt)
  claim result

  // A search is made from these two replies alone.
  _ = all_days_keeps_secrets(a, b, caller, hunt)
  _ = all_fragments_keeps_secrets(a, b, caller, hunt)
  first = response(() => search.texts_with(a, caller, hunt, phrase))
  second = response(() => search.texts_with(b, caller, hunt, phrase))
  prove (first is :replied(_)) == (second is :replied(_))
  prove if first is :replied(x) and second is :replied(y) { x.fragments == y.fragments }
  prove if first is :replied(x) and second is :replied(y) { x.inscriptions == y.inscriptions }
  proof_only(identical(first, second))
}
