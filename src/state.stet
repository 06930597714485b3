// The stored data. Every change to it has to pass the rules in state_rules.stet.
part state_rules

import codec
import error
import sha256
import server/private_rows { Private }
import server/saved_state { Tx }
import server/store
import ./attempts { Attempt, Attempts }
import ./calendar { Calendar, Today, days_in_hunt, phase_of }
import ./challenges { Challenge }
import ./names { is_legible }
import ./puzzle { Puzzle }
import ./readings { Reading }
import ./standings
import ./window

pub type Name = Text
  where 1 <= it.size <= 200 and not it.is_blank(), "must have 1 to 200 bytes, and not be blank"

// A saved name may be older than this rule, so it's only for the names that come in.
pub type NewName = Name
  where is_legible(it), "must have a visible character, and no control characters"

// What anyone who has a hunt's id may know about it, and who hosts it.
pub data Hunt { host: Text, title: Name, calendar: Calendar }

pub data HuntIndexes { host: store.Index<Text>, next_dawn: store.Due }

pub HuntIndexes is store.Indexes<Text, Hunt> {
  fn add_keys(edit self, _id: Text, hunt: Hunt) {
    @host.add(hunt.host)
    @next_dawn.add(hunt.calendar.next_dawn())
  }
}

// Whoever has the code can join the team. Its `Private` owner is the team's id.
pub data Team { name: Name, code: Private<Text> }

// Both keys begin with the hunt's id. A name's key isn't unique, since old teams may share one.
pub data TeamIndexes { name_key: store.Index<(Text, Text)>, code: store.Index<(Text, [u8; 32])> }

pub TeamIndexes is store.Indexes<(Text, Text), Team> {
  fn add_keys(edit self, key: (Text, Text), team: Team) {
    @name_key.add((key.0, names.key(team.name)))
    hash = code_hash(team.code.read_for_index(@code))
    @code.add_unique((key.0, hash))
  }
}

// Any module can read an index, so it doesn't hold the code itself.
pub fn code_hash(code: Str) -> [u8; 32] { sha256.sha256(code) }

pub fn draw_code(team: Str) -> Private<Text> { Private(team, codec.hex(Random.bytes(16))) }

// A member's place on a team. Of two teammates, the one who joined later has the higher `arrival`.
pub data Place { team: Text, arrival: Int }

pub Place is store.Row {
  version = 2

  // A place was once just the team's id. Those members count as having joined together, first.
  fn upgrade(take team: Text) -> Place { Place { team, arrival: 0 } }
}

pub data PlayerIndexes { team: store.Index<(Text, Text)> }

pub PlayerIndexes is store.Indexes<(Text, Text), Place> {
  fn add_keys(edit self, key: (Text, Text), place: Place) { @team.add((key.1, place.team)) }
}

// Nothing is removed when a hunt ends, so the tables with large rows are on disk.
pub type State {
  pub hunts: store.Table<Text, Hunt, store.InMemory, HuntIndexes> = store.Table(),
  // By hunt.
  pub puzzles: store.Table<Text, Puzzle, store.OnDisk> = store.Table(),
  // By hunt and team.
  pub teams: store.Table<(Text, Text), Team, store.InMemory, TeamIndexes> = store.Table(),
  // By member and hunt.
  pub players: store.Table<(Text, Text), Place, store.InMemory, PlayerIndexes> = store.Table(),
  // The id of the team that a member was once removed from, by member and hunt. No quota counts
  // these, so they're on disk too.
  pub removals: store.Table<(Text, Text), Text, store.OnDisk> = store.Table(),
  // By hunt, team and challenge number. The `Private` owner is the team's id.
  pub attempts: store.Table<(Text, Text, Int), Private<Attempts>, store.OnDisk> = store.Table(),
  // By hunt, team and the fragment's day. The `Private` owner is the team's id.
  pub readings: store.Table<(Text, Text, Int), Private<Reading>, store.OnDisk> = store.Table(),
}

pub State is store.Tables

pub const database = saved_state.Database<State>.new()

pub spec fn State.day_of(self, hunt_id: Str) -> Today { @hunts.row(hunt_id)?.calendar.today else 0 }

// Fails with 404 if there's no such hunt.
pub fn State.today_in(self, hunt_id: Str) -> Today {
  error.found(@hunts.get(hunt_id)).calendar.today
}

pub fn State.places_on(self, hunt_id: Str, team: Str) -> List<Place> {
  @players.all_with_key(it => it.team, (hunt_id, team)).values()
}

// Whether there's such a hunt, and its day has been turned for every dawn so far.
pub fn State.is_on_time(self, tx: Tx, hunt_id: Str) -> Bool {
  hunt = @hunts.get(hunt_id) else return false
  hunt.calendar.advanced_to(tx.now).today == hunt.calendar.today
}

// Brings a hunt's day up to date, if there's such a hunt.
pub fn State.pass_nights(edit self, edit tx: Tx, hunt_id: Str) {
  _ = @hunts.update(hunt_id, hunt => { hunt.calendar = hunt.calendar.advanced_to(tx.now) })
}

pub fn State.replace_code(edit self, team_key: (Text, Text)) {
  team = @teams.get(team_key) else panic("a player's team exists")
  code = draw_code(team_key.1)
  if code == team.code { panic("16 random bytes don't repeat") }
  @teams.put(team_key, Team { ..team, code })
}

// Forgets a member who has deleted their account. Their hunts and teams go on, since other people
// are playing in them, but each team gets a code that they haven't seen.
pub fn State.forget_account(edit self, edit tx: Tx, _member_id: Str) {
  // A new table won't compile until it's listed here.
  State { hunts: _, puzzles: _, teams: _, players: _, removals: _, attempts: _, readings: _ } = self
  keys = @players.keys_in(:under(tx.user_id))
  for done, key in keys {
    invariant every id: (Text, Text) {
      own = (tx.user_id, id.0)
      if keys[..done].has(own) and @players.row(own)?.team == id.1 {
        (old @teams).row(id) is some(team)
          and @teams.row(id) is some(changed)
          and changed.name == team.name
          and changed.code != team.code
          and changed.code.owner == id.1
      } else {
        identical(@teams.row(id), (old @teams).row(id))
      }
    }

    place = @players.get(key) else panic("it was just listed")
    @replace_code((key.1, place.team))
  }

  _ = @players.remove_range(:under(tx.user_id))
  _ = @removals.remove_range(:under(tx.user_id))
  tx.allow_when_full()  // Nobody can join those teams until this is saved.
}

pub State is saved_state.Stored {
  keeps_members = true

  fn rules(before: State, after: State, edit tx: Tx) {
    // A new table won't compile until it's listed here.
    State { hunts: _, puzzles: _, teams: _, players: _, removals: _, attempts: _, readings: _ } =
      after
    guard_quotas(before, after, edit tx)

    // These are proved for every route and job, as well as checked.
    keep_hunt_rules(before, after, edit tx)
    keep_name_rules(before, after, edit tx)
    keep_joining_rules(before, after, edit tx)
    keep_code_and_removal_rules(before, after, edit tx)
    keep_dawn_rule(before, after, edit tx)
    keep_request_rules(before, after, edit tx)
    keep_reading_rules(before, after, edit tx)

    // The standings keep a hunt's tally for the whole day. This is proved, and never runs.
    if not tx.skips_proof {
      proved require standings.keeps_wins(before, after)
    }
  }
}
