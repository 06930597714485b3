import ./fragments { Line }
import ./grammar { Sentence }
import ./scenes { Group, Noun }

fn washing(noun: Noun) -> Event {
  Event { agent: Group { noun, count: :one }, action: :wash, object: Group { noun, count: :two } }
}

fn two_events(day: Day) -> Fragment {
  sentences = [Noun.cat, Noun.dog].map(noun => Sentence { verb: :wash, event: washing(noun) })
  Fragment { day, lines: sentences.map(sentence => Line { sentence, worn: "?" }) }
}

test "a reading is right if it has just the fragment's events, and is judged at dawn" {
  nouns = List.filled_by(each(1..=3), _ => each(Noun.cat, Noun.dog, Noun.pig))
  reading = Reading { day: 10, events: nouns.map(washing) }
  expect status_of(two_events(10), reading, 10) == :open
  expect win_for(two_events(10), reading, 10) is none

  is_right = nouns.has(:cat) and nouns.has(:dog) and not nouns.has(:pig)
  today = each(11, 13, 31)
  expect status_of(two_events(10), reading, today) == if is_right { :read } else { :misread }
  expect win_for(two_events(10), reading, today) == if is_right { 6 } else { none }
}

test "a right reading earns less each night" {
  (day, points) = each((10, 6), (11, 4), (12, 2))
  reading = Reading { day, events: [washing(:cat), washing(:dog)] }
  expect win_for(two_events(10), reading, 13) == points
}

test "a fragment is open for three nights, or until the hunt ends" {
  (day, last_day) = each((10, 12), (28, 30), (29, 30), (30, 30))
  expect status_of(two_events(day), none, each(day, last_day)) == :open
  expect status_of(two_events(day), none, last_day + 1) == :closed
}
