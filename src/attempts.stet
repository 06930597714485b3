// One team's requests for one challenge, and the points that they earn.
//
// What the keeper will do with a request is worked out as it's sent, so a night takes no work and
// can't be missed or done twice. This module keeps that outcome sealed until the day has changed.
import server/store
import ./calendar { Day, Today }
import ./challenges { Challenge }
import ./keeper { Outcome }
import ./window

pub type RequestText = Text where 1 <= it.size <= 1_000

// `worth` is what it earns if it's right.
pub data Attempt { day: Day, text: RequestText, outcome: Outcome, worth: Int }

fn Attempt.is_right(self) -> Bool { @outcome is :as_requested(_) }

pub type Attempts { sent: List<Attempt> }
  // There's one for each night at most, and none after one that's right.
  // allow(slow-guard): a challenge is open for only three nights
  claim every at, later in @sent {
    every i in 0..at { @sent[i].day < later.day and not @sent[i].is_right() }
  }

pub Attempts is store.Row
pub Attempts is Equal

pub fn Attempts.new() -> Attempts { Attempts { sent: [] } }

// The attempts whose nights have passed.
pub fn Attempts.reports(self, today: Today) -> List<Attempt> {
  claim every attempt in result { attempt.day < today }
  claim result == @sent.first_items(result.size)
  claim every at, attempt in @sent { (at < result.size) == (attempt.day < today) }

  @sent.filter(attempt => attempt.day < today)
}

// The request that the keeper will read tonight.
pub fn Attempts.waiting(self, today: Today) -> Text? {
  claim if result is some(text) {
    any attempt in @sent { attempt.day == today and attempt.text == text }
  }

  claim if @is_no_later_than(today) {
    every attempt in @sent {
      if attempt.day == today { result == attempt.text }
    }
  }

  last = try @sent.last()
  if last.day == today { last.text } else { none }
}

// The attempt that solved the challenge, once its night has passed.
pub fn Attempts.winner(self, today: Today) -> read Attempt? {
  claim (result is not none) == any attempt in @sent { attempt.day < today and attempt.is_right() }
  claim if result is some(attempt) {
    @sent.has(attempt) and attempt.is_right() and attempt.day < today
  }

  last = try @sent.last()
  if last.day < today and last.is_right() { last } else { none }
}

pub type Status = open | solved | closed

pub fn Attempts.status(self, challenge: Challenge, today: Today) -> Status {
  claim (result is :solved) == any attempt in @sent { attempt.day < today and attempt.is_right() }
  claim if result is not :solved {
    (result is :open) == (0 <= today - challenge.day < 3 and today <= 30)
  }

  if @winner(today) is not none { return :solved }
  if window.is_open(challenge.day, today) { :open } else { :closed }
}

// Leaves a request for tonight, in place of any that's waiting. Returns false unless the challenge
// is open. A waiting request that's right can be replaced too, since a refusal would give it away.
pub fn Attempts.send(
  edit self,
  challenge: Challenge,
  today: Today,
  take text: RequestText,
  take outcome: Outcome,
) -> Bool {
  require @is_no_later_than(today)
  claim result == ((old self).status(challenge, today) is :open)
  claim if result {
    @sent.last() is some(last)
      and last.day == today
      and last.text == old text
      and last.outcome == old outcome
      and last.worth == challenge.worth(today)
      and @sent == (old self).reports(today) + [last]
  } else {
    self == old self
  }

  claim @reports(today) == (old self).reports(today)

  if @status(challenge, today) is not :open { return false }
  @sent = @reports(today)
  @sent.push(Attempt { day: today, text, outcome, worth: challenge.worth(today) })
  true
}

// A hunt's day never goes back, so this is true of any saved attempts.
pub fn Attempts.is_no_later_than(self, today: Today) -> Bool {
  @sent.all(attempt => attempt.day <= today)
}
