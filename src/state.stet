// The stored data, and the rules that every change to it has to pass.
import server/saved_state { Tx }
import server/store
import ./calendar { Calendar }

pub type Name = Text
  where 1 <= it.size <= 200 and not it.is_blank(), "must have 1 to 200 bytes, and not be blank"

// What anyone who has a hunt's id may know about it, and who hosts it.
pub data Hunt { host: Text, title: Name, calendar: Calendar }

pub data HuntIndexes { host: store.Index<Text>, next_dawn: store.Due }

pub HuntIndexes is store.Indexes<Text, Hunt> {
  fn add_keys(edit self, _id: Text, hunt: Hunt) {
    @host.add(hunt.host)
    @next_dawn.add(hunt.calendar.next_dawn())
  }
}

pub type State { pub hunts: store.Table<Text, Hunt, store.InMemory, HuntIndexes> = store.Table() }

pub State is store.Tables

pub const database = saved_state.Database<State>.new()

// Brings a hunt's day up to date, if there's such a hunt.
pub fn State.pass_nights(edit self, edit tx: Tx, hunt_id: Str) {
  _ = @hunts.update(hunt_id, hunt => { hunt.calendar = hunt.calendar.advanced_to(tx.now) })
}

// Forgets a member who has deleted their account. The hunts that they host go on, since other
// people are playing them.
pub fn State.remove_member(edit self, edit _tx: Tx, _member_id: Str) {
  State { hunts: _ } = self  // A new table won't compile until it's listed here.
}

pub State is saved_state.Stored {
  keeps_members = true

  fn rules(before: State, after: State, edit tx: Tx) {
    State { hunts: _ } = after  // A new table won't compile until it's listed here.
    guard_hunts(before, after, edit tx)
  }
}

fn guard_hunts(before: State, after: State, edit tx: Tx) {
  own_hunts = after.hunts.all_new_values(before.hunts, hunt => hunt.host, id => id == tx.user_id)
  tx.guard_rule("a hunt's host is the member who made it", own_hunts)

  only_time_passes = after.hunts.all_changes(before.hunts, (_, old_hunt, new_hunt) => {
    hunt = old_hunt else return true
    new_hunt == Hunt { ..hunt, calendar: hunt.calendar.advanced_to(tx.now) }
  })

  tx.guard_rule("a hunt only changes as its days pass", only_time_passes)

  tx.guard_rule(
    "a member hosts at most 100 hunts",
    after.hunts.count_by(it => it.host, tx.user_id) <= 100,
    message: "You already host 100 hunts.",
  )
}
