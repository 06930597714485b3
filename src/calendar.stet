// Which day a hunt is on.
import server/store

pub const days_in_hunt = 30

pub type Day = Int where 1 <= it <= days_in_hunt

// A Day, or 0 before the hunt, or the day after its last once it's over.
pub type Today = Int where 0 <= it <= days_in_hunt + 1

pub type Phase = upcoming | running | over

pub fn phase_of(today: Today) -> Phase {
  if today == 0 { :upcoming } else if today <= days_in_hunt { :running } else { :over }
}

// A day can be shortened, for a rehearsal or a party.
pub type DaySeconds = Int where 1 <= it <= 86_400

// The day is saved, and isn't worked out from the clock each time. Otherwise a clock that was set
// back would reopen a night whose results the teams have seen.
pub type Calendar {
  pub readonly starts_at: Moment,
  pub readonly day_seconds: DaySeconds,
  pub readonly today: Today,
}

pub Calendar is store.Row
pub Calendar is Equal

pub fn Calendar.new(starts_at: Moment, day_seconds: DaySeconds) -> Calendar {
  // A change's time is in whole milliseconds, so the job for a finer dawn could find it not yet
  // due.
  Calendar { starts_at: Moment.from_ms(starts_at.ms()), day_seconds, today: 0 }
}

// The calendar after every night that has passed by `now`.
pub fn Calendar.advanced_to(self, now: Moment) -> Calendar {
  claim result.today >= @today
  claim result.starts_at == @starts_at and result.day_seconds == @day_seconds

  // A day that hadn't come yet comes just when its dawn has. The last dawn ends the hunt.
  claim every day in @today + 1..=31 {
    (day <= result.today) == ((now - @starts_at).micros() >= (day - 1) * @day_seconds * 1_000_000)
  }

  if now < @starts_at { return self }
  by_clock = min((now - @starts_at).seconds() / @day_seconds + 1, days_in_hunt + 1)
  Calendar { ..self, today: max(@today, by_clock) }
}

// When the keeper next acts and the day changes, or none if the hunt is over.
pub fn Calendar.next_dawn(self) -> Moment? {
  if phase_of(@today) is :over { return none }
  @starts_at + Duration.from_seconds(@today * @day_seconds)
}
