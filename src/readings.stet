// One team's reading of one fragment, and the points that it earns.
//
// No verdict is saved. A reading isn't compared with its fragment until the day has changed, so
// before dawn there's nothing to give away.
import ./calendar { Day, Today }
import ./fragments { Fragment }
import ./scenes { Event, Scene }
import ./window

pub type Events = List<Event> where 1 <= it.size <= 3

// `day` is when it was left.
pub data Reading { day: Day, events: Events }

pub fn Reading.scene(self) -> Scene { Scene { events: @events } }

pub spec fn Reading.is_right_for(self, fragment: Fragment) -> Bool {
  every event: Event { @events.has(event) == fragment.scene().events.has(event) }
}

pub type Status = open | read | misread | closed

pub fn status_of(fragment: Fragment, left: Reading?, today: Today) -> Status {
  claim if left is some(reading) and reading.day < today {
    result == if reading.is_right_for(fragment) { :read } else { :misread }
  } else {
    result == if 0 <= today - fragment.day < 3 and today <= 30 { :open } else { :closed }
  }

  if left is some(reading) and reading.day < today {
    return if reading.scene().is_same_as(fragment.scene()) { :read } else { :misread }
  }

  if window.is_open(fragment.day, today) { :open } else { :closed }
}

// The points that the reading has won, or none unless it has been judged right.
pub fn win_for(fragment: Fragment, left: Reading?, today: Today) -> Int? {
  claim (result is not none)
    == (left is some(judged) and judged.day < today and judged.is_right_for(fragment))
  claim if result is some(points) and left is some(judged) {
    points == fragment.lines.size * (3 + fragment.day - judged.day)
  }

  reading = try left
  if status_of(fragment, left, today) is :read { fragment.worth(reading.day) } else { none }
}
