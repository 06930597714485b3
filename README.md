# Tablets from Nowhere

An HTTP service that runs decipherment hunts. A host picks a seed, and the service invents a language from it. For 30 days, teams get inscriptions paired with scenes:

    nerekha deroz zakhekhe.      one priest watches one soldier
    zakhekha buthush nerekhe.    one soldier leads one priest
    rashkha buthush zakhekhe.    one priest leads one camel

Each day also brings three challenges, such as "one camel watches one soldier". A team writes a request to the storehouse keeper, who acts overnight. In the morning they see what he arranged, and they score if it's the scene that was asked for.

## Running it

    stet build
    tmp/main

It listens on `HOST` and `PORT` (127.0.0.1 and 8080), and keeps its data in the folder `DATA` (data). With curl and jq:

```sh
api() { token=$1 path=$2; shift 2; curl -s "127.0.0.1:8080$path" --oauth2-bearer "$token" "$@"; }
HAL=$(curl -s 127.0.0.1:8080/join --json '{"name":"hal","password":"a long password"}' | jq -r .token)
ANN=$(curl -s 127.0.0.1:8080/join --json '{"name":"ann","password":"a long password"}' | jq -r .token)

# Hal hosts a hunt with five-second days. Leave out day_seconds for real ones.
HUNT=/hunts/$(api $HAL /hunts --json '{"title":"Clay","seed":42,"day_seconds":5}' | jq -r .id)

api $ANN $HUNT/teams --json '{"name":"Owls"}' | jq .
api $ANN $HUNT/tablets/1 | jq -r '.inscriptions[] | .text + "  " + .scene.caption'
api $ANN $HUNT/challenges/1 | jq .scene.caption
api $ANN $HUNT/challenges/1/request -X PUT --json '{"text":"your words here"}' | jq .waiting
sleep 6
api $ANN $HUNT/challenges/1 | jq .reports
api $ANN $HUNT/standings | jq .
```

## How to play

- A request is one or more sentences with full stops between them. Capitals and spacing don't matter.
- The keeper starts with an empty yard, and each sentence adds one event. The yard has to end up with just the challenge's events, in any order. Some events can be put in more than one way.
- A report's verdict is `as_requested`, `other_scene` or `not_understood`. If he doesn't understand a sentence he does nothing, and the report says which it was, and its first unknown word if it has one.
- A challenge is open for three nights, or until the hunt ends. A team has one request a night for each, which any member can replace until dawn.
- A right request earns 3 points for each event on the first night, 2 on the second and 1 on the third. A wrong one costs nothing, so a spare night can test a theory.

## Routes

| Route | For | What it does |
|-|-|-|
| `POST /join`, `POST /login` | anyone | Take `name` and `password`, and give a bearer `token` |
| `POST /logout`, `DELETE /me` | members | End the session, or the account |
| `POST /hunts` | members | Hosts a hunt, from `title`, `seed`, and optionally `starts_at` and `day_seconds` |
| `GET /hunts` | members | The hunts that you host or play in |
| `GET /hunts/:hunt` | members with the id | Its phase, day and next dawn |
| `POST /hunts/:hunt/teams` | members with the id | Founds a team called `name`, and gives its `code` |
| `POST /hunts/:hunt/join` | members with a code | Joins the team that has that `code` |
| `GET /hunts/:hunt/team` | players | Your team's name, code and members |
| `GET /hunts/:hunt/tablets`, `…/tablets/:day` | players, host | The inscriptions so far |
| `GET /hunts/:hunt/challenges`, `…/challenges/:number` | players, host | The challenges so far, with your team's requests and reports |
| `PUT /hunts/:hunt/challenges/:number/request` | players | Leaves `text` for the keeper |
| `GET /hunts/:hunt/standings` | players, host | Each team's points as of this morning |
| `GET /hunts/:hunt/solution` | players, host | The grammar, dictionary and answers, once the hunt is over |
| `GET /healthz` | anyone | Says that the server is up |

An error is JSON, with a code in `error` and a sentence in `message`. NOTES.md has the quotas.

## What's proved and what's tested

The numbers are those of the rules in NOTES.md.

1. **Fair challenges.** Proved: each stem and ending in a challenge's answer is on a tablet of that day or an earlier one. Sentences are drawn until one fits, and it's only tested that one is always found, and that no answer can be copied from a tablet.
2. **True inscriptions.** Proved: the keeper reads the text of any inscription as exactly its scene. That rests on no two words being spelled alike, which is checked each time a language is invented or loaded. The English captions are only tested.
3. **Any right request.** Proved: the keeper accepts a request just when it spells grammatical sentences whose events are the challenge's. That the grammar has the word order that it names, and that "buy" mirrors "sell", are only tested.
4. **Nothing early.** Proved: given the hunt's day, no later tablet or challenge is given out, no report before its night has passed, and no language before the end. It's only tested that the routes pass the right day, that days turn on time, and that the answers wait for the end.
5. **Scoring once.** Proved: a team has at most one right request for a challenge, sending one changes no earlier report, and no setting of the clock turns the day back. The store also checks on every change that past nights stay as they were. The exact points and the standings are only tested.
6. **Private requests.** Proved: apart from the standings and the store's rules, a team's requests are only opened for its members. That trusts sign-in and the store. The store checks on every change that only they change them. That the standings give nothing else away is only tested.

Tests also play a whole month, send requests at the same time, and simulate crashes, power cuts and full disks. test/run.stet plays against the built server.
