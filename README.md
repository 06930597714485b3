# Tablets from Nowhere

This is an HTTP service for puzzle lovers, who spend a month in teams working out a language that nobody has ever spoken. A host picks a seed, and the service invents the language from it. On each of 30 days, the teams get tablets, whose inscriptions are paired with scenes:

    nerekha deroz zakhekhe.      one priest watches one soldier
    zakhekha buthush nerekhe.    one soldier leads one priest
    rashkha buthush zakhekhe.    one priest leads one camel

Each day also brings three challenges, such as "one camel watches one soldier". A team writes a request in the language to the storehouse keeper, who acts overnight. In the morning they see what he arranged, and they score if it's the scene that was asked for.

From day 5, each day also brings a worn fragment, with no scene:

    r?sh?ha d?ro? ne?ek?e.

A team has one chance to say what it means, which is called a reading. This one was "rashkha deroz nerekhe", or "one soldier watches one camel".

## Running the server

    stet build
    tmp/main

It listens on `HOST` and `PORT` (127.0.0.1 and 8080), and keeps its data in the folder `DATA` (data). Puzzles, requests and readings are in the store's disk tables, which hold up to 350 MB in reserve. Take a backup before an upgrade, since an older build may not open the data afterward.

`SEND_BURST` (1000) is how many sends a member has at once. Leaving a request, leaving or taking back a reading, asking for a new code and joining by a code each take one.

## Running a hunt

1. The host signs up, and creates a hunt with a title and a seed. It starts at once, or at a `starts_at` within ten years. A day lasts 24 hours, unless `day_seconds` makes it as short as a second.
2. The host gives the hunt's id to the players, since hunts aren't listed. Until the hunt is over, anyone who has the id can found a team, and friends join that team by its code.
3. The days then pass by themselves. After the thirtieth night the standings are final, and the solution comes out.

A host always gets the same hunt from the same seed, and another host gets a different one. So a host can rehearse with short days and read the answers, and for that reason can't play in their own hunt. A seed that's used again gives its earlier players the answers too.

This example takes a minute, and needs curl, jq and a server with no accounts yet. Ann has no time to work out the language, so she borrows two answers from Hal's rehearsal.

```sh
api() { token=$1 route=$2; shift 2; curl -s "127.0.0.1:8080$route" --oauth2-bearer "$token" "$@"; }
HAL=$(curl -s 127.0.0.1:8080/join --json '{"name":"hal","password":"a long password"}' | jq -r .token)
ANN=$(curl -s 127.0.0.1:8080/join --json '{"name":"ann","password":"a long password"}' | jq -r .token)

# Hal rehearses with one-second days, and notes the answers to the first challenge and fragment.
REHEARSAL=/hunts/$(api $HAL /hunts --json '{"title":"Rehearsal","seed":42,"day_seconds":1}' | jq -r .id)
sleep 32
REQUEST=$(api $HAL $REHEARSAL/solution | jq '{text: .answers[0].text}')
READING=$(api $HAL $REHEARSAL/fragments/5 | jq '{events: .scene.events}')

# He hosts the same seed with five-second days. Ann founds a team, and reads the first tablets.
HUNT=/hunts/$(api $HAL /hunts --json '{"title":"Clay","seed":42,"day_seconds":5}' | jq -r .id)
api $ANN $HUNT/teams --json '{"name":"Owls"}' | jq -c .
api $ANN $HUNT/tablets/1 | jq -r '.inscriptions[] | .text + "  " + .scene.caption'

# She leaves a request. In the morning its verdict is as_requested, and it has earned 3 points.
api $ANN $HUNT/challenges/1 | jq .scene.caption
api $ANN $HUNT/challenges/1/request -X PUT --json "$REQUEST" | jq .waiting
sleep 6
api $ANN $HUNT/challenges/1 | jq -c '{verdict: .reports[0].verdict, points}'

# On day 5 she leaves a reading of the first fragment, which brings the Owls to 6 points.
sleep 15
api $ANN $HUNT/fragments/5 | jq .text
api $ANN $HUNT/fragments/5/reading -X PUT --json "$READING" | jq .reading.caption
sleep 5
api $ANN $HUNT/standings | jq -c .

# She searches for the texts that end as the first inscription does.
ENDING=$(api $ANN $HUNT/tablets/1 | jq -r '.inscriptions[0].text[-3:]')
api $ANN "$HUNT/search?q=$ENDING" | jq -r '.inscriptions[], .fragments[] | .text + "  " + .scene.caption'
```

## How to play

- A request is one or more sentences with full stops between them. Capitals and spacing don't matter.
- The keeper starts with an empty yard, and each sentence adds one event. The yard has to end up with just the challenge's events, in any order.
- Some events can be put in two ways. Follow, flee, receive, buy and borrow are the converse verbs, which tell of leading, chasing, giving, selling and lending from the other side.
- A report's verdict is `as_requested`, `other_scene` or `not_understood`. If he doesn't understand a sentence he does nothing, and the report says which it was, and its first unknown word if it has one.
- A challenge is open for three nights, or until the hunt ends. A team has one request a night for each, which any member can replace until dawn.
- A right request earns 3 points for each event on the first night, 2 on the second and 1 on the third. A wrong one costs nothing, so a spare night can test a theory.
- A fragment has one sentence, two from day 10, and three from day 20, when the spaces between its words go too. A third of each sentence's letters are lost, and each shows as `?`, so a lost "sh" is `??`. From day 18, one of its sentences has a converse verb, and it may be any of them.
- A reading is one to three events, written as a scene's are, such as `{"agent":{"noun":"child","count":"one"},"action":"lead","object":{"noun":"goat","count":"one"}}`. That one also stands for "the goat follows the child". Just give, sell, lend and show have a `recipient`. You may try a guess on the keeper first.
- A fragment is open for three nights, or until the hunt ends, but a team has only one reading judged. Any member can replace it or take it back until dawn. The status then goes from `open` to `read` if it has just the fragment's events, in any order, and otherwise to `misread`. With no reading, it ends as `closed`.
- A right reading earns what a request does, and a wrong one nothing. Everyone gets the `restored` text and its `scene` after the fragment's last night. A perfect month is 603 points.
- To test a theory about a stem or an ending, search for it. `q=khe` finds it anywhere in a text, `q=khe+` before a space, and `q=khe.` at a sentence's end. The capitals A to Z count as small letters, no character is a wildcard, and captions aren't searched.
- A search matches a fragment by its `restored` text once that's shown. Until then, whoever asks, it matches only what's left of the worn `text`. Not even `?` matches a gap, so that nobody can spell a fragment out by searching.
- If your team's code leaks, have its earliest member send `{"all_but":["bob","cy"]}` to `…/team/remove`, with the names of everyone who belongs. In one step, that removes all the others who joined after the sender and changes the code, so a rival's second account can't read it. Removal takes no send, and works while the disk is full. The code also changes when a member deletes their account.
- A new team's name has to differ from the others by more than capitals, invisible characters, or the kind and number of its spaces. The blank Braille pattern, U+2800, counts as a space. Other characters that look blank aren't caught, and nor are look-alike letters, such as a Cyrillic "о" for a Latin "o".

## Known limits

- Anyone who can reach the server can sign up and host, and with many accounts could fill the disk or a hunt. So a public server needs its own limit on who can reach it.
- No word of a new language contains one of 14 English obscenities and slurs. Only that short list is kept out, and two words side by side can still spell one, so a text may offend. A host who wants to be sure can rehearse the seed.
- The time that a reply takes can show whether a request is grammatical. On the server's own machine, that takes a few hundred sends.
- A clock that's ahead passes nights for good. Putting it right doesn't give them back, even if they ended the hunt.
- An `all_but` that removes nobody still changes the team's code, and takes no send. So a member can repeat it without limit, and the idempotency keys of those calls take room on the disk for up to a day.
- Those who joined a team before removal existed count as having joined together, first, so they can't remove each other.
- Case is ignored in Unicode's standard way, not the Turkish one, so "IŞIK" and "Işık" are different names.
- Earlier releases kept a team's code when a member deleted their account. A team that lost a rival that way should ask for a new one.

## Routes

A member is anyone who has signed up, and a player is a member who's on a team in the hunt.

| Route | For | What it does |
|-|-|-|
| `POST /join`, `POST /login` | anyone | Take `name` and `password`, and give a bearer `token` |
| `POST /logout`, `DELETE /me` | members | End the session, or the account |
| `POST /hunts` | members | Hosts a hunt, from `title`, `seed`, and optionally `starts_at` and `day_seconds` |
| `GET /hunts` | members | The hunts that you host or play in |
| `GET /hunts/:hunt` | members with the id | Its phase, day and next dawn |
| `POST /hunts/:hunt/teams` | members with the id | Founds a team called `name`, and gives its `code` |
| `POST /hunts/:hunt/join` | members with a code | Joins the team that has that `code` |
| `GET /hunts/:hunt/team` | players | Your team's name, code and members |
| `POST /hunts/:hunt/team/code` | players | Gives your team a new code, so that the old one stops working |
| `POST /hunts/:hunt/team/remove` | players | Removes the teammate called `name`, who has to have joined after you, or every later one who isn't listed in `all_but`, and changes the code |
| `GET /hunts/:hunt/tablets`, `…/tablets/:day` | players, host | The inscriptions so far |
| `GET /hunts/:hunt/challenges`, `…/challenges/:number` | players, host | The challenges so far, with your team's requests and reports |
| `PUT /hunts/:hunt/challenges/:number/request` | players | Leaves `text` for the keeper |
| `GET /hunts/:hunt/fragments`, `…/fragments/:day` | players, host | The fragments so far, with your team's readings |
| `PUT /hunts/:hunt/fragments/:day/reading` | players | Leaves `events` as your team's reading |
| `DELETE /hunts/:hunt/fragments/:day/reading` | players | Takes back tonight's reading, if there is one |
| `GET /hunts/:hunt/search?q=khe` | players, host | The `inscriptions` and `fragments` so far that contain `q`, which has 1 to 100 bytes |
| `GET /hunts/:hunt/standings` | players, host | Each team's `points`, challenges `solved` and fragments `read`, as of this morning |
| `GET /hunts/:hunt/solution` | players, host | The grammar, dictionary and answers, once the hunt is over |
| `GET /healthz` | anyone | Says that the server is up |

An error is JSON, with a code in `error` and a sentence in `message`. NOTES.md has the quotas.

## What's proved and what's only tested

`stet prove` checks the proofs, and `stet test --scripts` runs the tests. The proofs trust Stet's sign-in, store and cache, and leave out calls that panic. A proof about a reply covers the function that works it out. That the route gives that function the right input, and sends its answer unchanged, is only tested.

- **The puzzles are fair.** Each challenge and fragment is checked as it's made. It's proved that one that passes uses only stems and endings from the tablets so far, and that every grammatical way to fill a worn sentence's gaps says the same event. It's only tested that a seed gives a hunt at all, that no answer can be copied from a tablet, and that a fragment's scene is made of the sentences that were worn.
- **The keeper is right.** It's proved that he reads every inscription as exactly its scene, and accepts a request just when its sentences are grammatical and give the challenge's events. That rests on no two words being spelled alike, which is checked whenever a language is made or loaded. The English captions, the wording of his reports and the published solution are only tested.
- **Nobody learns anything early.** It's proved that tablets, challenges, fragments, searches, standings and the solution go just to a hunt's players and host. It's also proved that those replies don't depend on a later day's puzzles, on tonight's verdicts, or on any answer or part of the language that hasn't come out. It's only tested that no route shows the seed.
- **Points are earned once, and stay.** It's proved that a challenge scores once for a team, that a reading scores just when it has the fragment's events and no others, and that each event earns 3, 2 or 1 by the night. It's also proved that nothing changes a past night or turns the day back, and that the standings add up and rank those points. It's only tested that they list every team and use the right day's cached totals, and that no crash, full disk or change of the clock reopens a night whose verdict was shown.
- **A team's work is private.** It's proved that only its members can change its requests and readings, and that the replies above depend on a rival's only through its totals in the standings. For the other routes, that's only tested.
- **Whoever goes is shut out.** It's proved that only an earlier teammate can remove a member, that the code is replaced whenever a member goes, and that joining takes the current code. That a new code differs from the last is checked each time. It's only tested that a removal takes off the members that it should, and that they can't get an old reply by repeating a call.
- **Names and words are screened.** It's proved that no new team's name counts as the same as another's in its hunt, but which names count as the same is only tested. Each new language and worn text is checked for banned strings as it's made, and it's proved that the check misses no word of the language.
- **Searches are true.** It's proved that every text that a search lists has what was searched for, and that it misses no inscription or restored fragment. The compiler checks that a search saves nothing and takes no send. Which worn texts it finds is only tested.
- **Hunts outlast an upgrade.** It's only tested that a seed keeps giving the same hunt, and that the data of earlier releases, in src/old_release, shows what it did.

The quotas aren't proved, but the store checks them on every change. Tests also play a whole month, send calls at the same time, and simulate crashes, power cuts and full disks. test/run.stet plays against the built server.

slow/memory.stet gives the server more data than its memory could hold, and slow/standings.stet has a full hunt's 500 teams all ask at once. `stet test` leaves them out, so run each like this after a change to what's stored or how it's read:

    stet build
    (top=$PWD; cd "$(mktemp -d)" && PROGRAM=$top/tmp/main PORT=8099 URL=http://127.0.0.1:8099 stet run "$top/slow/memory.stet")
