// Checks the routes for teams against a plain model, which shares no code with the server.
import json
import server/scenarios { wait }
import ./playing {
  code_of, found_team, host_hunt, join_team, new_code, refusal, remove_all_but, remove_teammate,
  sign_up, with_server,
}

type Person = ann | bob | eve

// A member joins by the code of another's team, or by the last code that they were shown. To
// start afresh, they delete their account and sign up again.
type Move =
  | found
  | join_with(Person)
  | join_by_last_code
  | new_code
  | remove(Person)
  | remove_all_but(Kept)
  | start_afresh

type Kept = List<Person> where it.size <= 3
type Moves = List<(Person, Move)> where it.size <= 20

// The members are in the order that they joined.
data ModelTeam { code: Text, members: List<Person>, ever_in: List<Person> }

// Makes the move as the rules say, and returns the status that it should get. A new code is left
// empty, for the server's reply to fill in.
fn play_in_model(edit teams: List<ModelTeam>, person: Person, move: Move, code: Str) -> Int {
  own = teams.find_where(team => team.members.has(person))
  first = teams.find_where(team => team.ever_in.has(person))
  match move {
    :found => {
      if first is not none { return 409 }
      teams.push(ModelTeam { code: "", members: [person], ever_in: [person] })
      return 201
    }
    :join_with(_) | :join_by_last_code => {
      if own is not none { return 409 }
      at = teams.find_where(team => team.code == code) else return 404
      if first is some(other) and other != at { return 409 }
      teams[at].members.push(person)
      teams[at].ever_in.push(person)
    }
    :new_code => teams[own else return 403].code = ""
    :remove(other) => {
      edit team = teams[own else return 403]
      at = team.members.find(other) else return 404
      if not team.members[..at].has(person) { return 403 }
      team.members.remove(at)
      team.code = ""
    }
    :remove_all_but(kept) => {
      edit team = teams[own else return 403]
      if not kept.all(other => team.members.has(other)) { return 404 }
      at = team.members.find(person) else panic("it's their team")
      juniors = team.members.split_off(at + 1)
      team.members += juniors.filter(junior => kept.has(junior))
      team.code = ""
    }
    :start_afresh => {
      for edit team in teams {
        team.members.retain(member => member != person)
        team.ever_in.retain(member => member != person)
      }

      // Nobody can learn an empty team's code.
      if own is some(at) {
        teams[at].code = if teams[at].members.is_empty() { "lost" } else { "" }
      }

      return 204
    }
  }

  200
}

test "teams agree with a plain list of their members" (moves: Moves) with scenarios {
  set_time_limit(120s)
  opening: List<(Person, Move)> = [(:ann, :found), (:bob, :join_with(:ann))]
  with_server(() => {
    hunt = host_hunt(sign_up("hal"))
    var clients = Person.all.map(person => sign_up(person.name))
    var teams = List<ModelTeam>(), codes = Set<Text>(), last_codes = Map<Person, Text>()
    for (person, move) in opening + moves {
      client = clients[Int(person)]
      code: Text = match move {
        :join_with(other) => teams.first_where(team => team.members.has(other))?.code else "guess"
        else => last_codes.get(person) else "guess"
      }

      reply = match move {
        :found => found_team(client, hunt, "Team {teams.size}")
        :join_with(_) | :join_by_last_code => join_team(client, hunt, code)
        :new_code => new_code(client, hunt)
        :remove(other) => remove_teammate(client, hunt, other.name)
        :remove_all_but(kept) => remove_all_but(client, hunt, kept.map(it => copy it.name))
        :start_afresh => client.delete("/me")
      }

      expect reply.status() == play_in_model(edit teams, person, move, code)
      if move is :start_afresh {
        clients[Int(person)] = sign_up(person.name)
        wait(5s)
      }

      if edit teams.first_where(team => team.code == "") is some(team) {
        team.code = if move is :start_afresh {
          code_of(clients[Int(team.members[0])], hunt)
        } else {
          reply.text_at("code")
        }

        expect codes.add(team.code)
      }

      for viewer in Person.all {
        shown = clients[Int(viewer)].get("{hunt}/team")
        if teams.first_where(team => team.members.has(viewer)) is some(team) {
          expect shown.text_at("code") == team.code
          expect shown.json_at("members")
            == json.encode(team.members.map(it => copy it.name).sorted())
          last_codes[viewer] = team.code
        } else {
          expect refusal(shown) == "403 no_team"
        }
      }
    }
  })
}
