part of privacy

proof fn lists_agree(
  x: requests.ChallengeList,
  y: requests.ChallengeList,
  a: State,
  b: State,
  member: Str,
  hunt: Str,
  first: Map<Int, Challenge>,
  second: Map<Int, Challenge>,
  today: Today,
) {
  require x.shows(a, member, hunt, first, today), y.shows(b, member, hunt, second, today)
  require first.keys() == second.keys()
  require every number: Int { ask_the_same(first.get(number), second.get(number)) }
  require every number: Int {
    have_the_same_reports(
      access.visible_attempts(a, member, hunt, number),
      access.visible_attempts(b, member, hunt, number),
      today,
    )
  }

  claim x == y

  prove every at, number in first.keys() { x.challenges[at] == y.challenges[at] } by {
    views_agree(
      x.challenges[at],
      y.challenges[at],
      number,
      first[number],
      second[number],
      access.visible_attempts(a, member, hunt, number),
      access.visible_attempts(b, member, hunt, number),
      today,
    )
  }
}

proof fn views_agree(
  x: requests.ChallengeView,
  y: requests.ChallengeView,
  number: Int,
  a: Challenge,
  b: Challenge,
  first: Attempts,
  second: Attempts,
  today: Today,
) {
  require x.shows(number, a, first, today), y.shows(number, b, second, today)
  require ask_the_same(a, b), have_the_same_reports(first, second, today)
  claim x == y
}

proof fn scores_agree(
  x: [standings.Score],
  y: [standings.Score],
  a: State,
  b: State,
  hunt: Str,
  today: Today,
) {
  require standings.are_totals(x, a, hunt, today), standings.are_totals(y, b, hunt, today)
  require identical(a.teams, b.teams), have_the_same_totals(a, b, hunt, today)
  claim x == y
}

proof fn fragment_lists_agree(
  x: FragmentList,
  y: FragmentList,
  a: State,
  b: State,
  member: Str,
  hunt: Str,
  p: Puzzle,
  q: Puzzle,
  first: Map<Int, Fragment>,
  second: Map<Int, Fragment>,
) {
  require x.shows(a, member, hunt, p, first), y.shows(b, member, hunt, q, second)
  require first.keys() == second.keys(), a.day_of(hunt) == b.day_of(hunt)
  require every day: Int {
    left = access.visible_reading(a, member, hunt, day)
    left == access.visible_reading(b, member, hunt, day)
      and are_worn_alike(p, q, first.get(day), second.get(day), a.day_of(hunt))
      and is_judged_alike(left, first.get(day), second.get(day), a.day_of(hunt))
  }

  claim x == y

  // The lists have the same days, so they can be compared a fragment at a time.
  prove every at, day in first.keys() { x.fragments[at] == y.fragments[at] } by {
    spec left = access.visible_reading(a, member, hunt, day)
    spec today = a.day_of(hunt)
    fragment_views_agree(
      x.fragments[at],
      y.fragments[at],
      p,
      q,
      first[day],
      second[day],
      left,
      today,
    )
  }
}

proof fn fragment_views_agree(
  x: FragmentView,
  y: FragmentView,
  p: Puzzle,
  q: Puzzle,
  first: Fragment,
  second: Fragment,
  left: Reading?,
  today: Today,
) {
  require x.shows(p, first, left, today), y.shows(q, second, left, today)
  require are_worn_alike(p, q, first, second, today), is_judged_alike(left, first, second, today)
  claim x == y
}
