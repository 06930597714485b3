import ./grammar { Sentence }
import ./scenes { Event, Group, Scene }

const cat = Group { noun: :cat, count: :one }
const washing = Sentence { verb: :wash, event: Event { agent: cat, action: :wash, object: cat } }
const two_events = Challenge { day: 5, answer: [washing, washing] }
const right = Outcome.as_requested(two_events.goal())
const wrong = Outcome.other_scene(Scene { events: [] })

test "a right request earns less each night, and only once" {
  (day, points) = each((5, 6), (6, 4), (7, 2))
  var attempts = Attempts()
  for earlier in 5..day { expect attempts.send(two_events, earlier, "no", wrong) }
  expect attempts.send(two_events, day, "yes", right)
  expect not attempts.send(two_events, day + 1, "again", right)
  expect attempts.winner(each(day + 1, 31))?.worth == points
  expect attempts.reports(31).count(attempt => attempt.is_right()) == 1
}

test "nothing tells a right request from a wrong one until morning, and the last one counts" {
  var attempts = Attempts()
  expect attempts.send(two_events, 5, "first", each(right, wrong))
  expect attempts.status(two_events, 5) == :open
  expect attempts.winner(5) is none and attempts.reports(5).is_empty()

  expect attempts.send(two_events, 5, "second", wrong)
  expect attempts.waiting(5) == "second" and attempts.waiting(6) is none
  expect attempts.reports(6) == [Attempt { day: 5, text: "second", outcome: wrong, worth: 6 }]
  expect attempts.winner(6) is none
}

test "a challenge is open for three days, or until the hunt ends" {
  var attempts = Attempts()
  expect not attempts.send(two_events, each(0, 4, 8, 31), "yes", right)
  expect not attempts.send(Challenge { ..two_events, day: 30 }, 31, "yes", right)
  expect attempts.send(Challenge { ..two_events, day: 30 }, 30, "yes", right)
}
