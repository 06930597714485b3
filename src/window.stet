// When a challenge or a fragment is open, and what a right answer to it earns. In each function,
// `day` is the one that brought it.
import ./calendar { Day, Today, days_in_hunt }

const nights_open = 3

// The day whose night is its last. The end of the hunt may cut it short.
pub fn last_day(day: Day) -> Day {
  claim result == min(day + 2, 30)

  min(day + nights_open - 1, days_in_hunt)
}

pub fn is_open(day: Day, today: Today) -> Bool {
  claim result == (0 <= today - day < 3 and today <= 30)

  day <= today <= last_day(day)
}

// Each event earns 3 points on the first night, 2 on the second and 1 on the third.
pub fn worth(events: Size, day: Day, night: Today) -> Int {
  claim if day <= night <= day + 2 { result == events * [3, 2, 1][night - day] }

  events * (nights_open - (night - day))
}
