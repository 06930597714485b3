part of privacy

proof fn lists_agree(
  x: requests.ChallengeList,
  y: requests.ChallengeList,
  a: State,
  b: State,
  member: Str,
  hunt: Str,
  first: Map<Int, Challenge>,
  second: Map<Int, Challenge>,
  today: Today,
) {
  require x.shows(a, member, hunt, first, today), y.shows(b, member, hunt, second, today)
  require first.keys() == second.keys()
  require every number: Int { ask_the_same(first.get(number), second.get(number)) }
  require every number: Int {
    have_the_same_reports(
      access.visible_attempts(a, member, hunt, number),
      access.visible_attempts(b, member, hunt, number),
      today,
    )
  }

  claim x == y

  prove every at, number in first.keys() { x.challenges[at] == y.challenges[at] } by {
    views_agree(
      x.challenges[at],
      y.challenges[at],
      number,
      first[number],
      second[number],
      access.visible_attempts(a, member, hunt, number),
      access.visible_attempts(b, member, hunt, number),
      today,
    )
  }
}

proof fn views_agree(
  x: requests.ChallengeView,
  y: requests.ChallengeView,
  number: Int,
  a: Challenge,
  b: Challenge,
  first: Attempts,
  second: Attempts,
  today: Today,
) {
  require x.shows(number, a, first, today), y.shows(number, b, second, today)
  require ask_the_same(a, b), have_the_same_reports(first, second, today)
  claim x == y
}
