# Tablets from Nowhere

An HTTP service that runs decipherment hunts. A host picks a seed, and the service invents a language from it. For 30 days, teams get inscriptions paired with scenes:

    nerekha deroz zakhekhe.      one priest watches one soldier
    zakhekha buthush nerekhe.    one soldier leads one priest
    rashkha buthush zakhekhe.    one priest leads one camel

Each day also brings three challenges, such as "one camel watches one soldier". A team writes a request to the storehouse keeper, who acts overnight. In the morning they see what he arranged, and they score if it's the scene that was asked for.

From day 5, each day also brings a worn fragment, with no scene:

    r?sh?ha d?ro? ne?ek?e.

A team has one chance to say what it means. This one was "rashkha deroz nerekhe", or "one soldier watches one camel".

No word of a new language contains one of 14 English obscenities and slurs. Only that short list is kept out, so a word may still offend. A host who wants to be sure can rehearse the seed with short days.

## Running it

    stet build
    tmp/main

It listens on `HOST` and `PORT` (127.0.0.1 and 8080), and keeps its data in the folder `DATA` (data). Puzzles, requests and readings are in the store's disk tables, which hold up to 350 MB in reserve. `SEND_BURST` (1000) is how many sends a member has at once. Leaving a request, leaving or taking back a reading, asking for a new code and joining by a code each take one. Take a backup before an upgrade, since an older build may not open the data afterward. With curl and jq:

```sh
api() { token=$1 path=$2; shift 2; curl -s "127.0.0.1:8080$path" --oauth2-bearer "$token" "$@"; }
HAL=$(curl -s 127.0.0.1:8080/join --json '{"name":"hal","password":"a long password"}' | jq -r .token)
ANN=$(curl -s 127.0.0.1:8080/join --json '{"name":"ann","password":"a long password"}' | jq -r .token)

# Hal hosts a hunt with five-second days. Leave out day_seconds for real ones.
HUNT=/hunts/$(api $HAL /hunts --json '{"title":"Clay","seed":42,"day_seconds":5}' | jq -r .id)

api $ANN $HUNT/teams --json '{"name":"Owls"}' | jq .
api $ANN $HUNT/tablets/1 | jq -r '.inscriptions[] | .text + "  " + .scene.caption'
api $ANN $HUNT/challenges/1 | jq .scene.caption
api $ANN $HUNT/challenges/1/request -X PUT --json '{"text":"your words here"}' | jq .waiting
sleep 6
api $ANN $HUNT/challenges/1 | jq .reports
api $ANN $HUNT/standings | jq .

# The first fragment comes on day 5.
sleep 15
api $ANN $HUNT/fragments/5 | jq .text
api $ANN $HUNT/fragments/5/reading -X PUT --json '{"events":[{
  "agent":{"noun":"soldier","count":"one"},"action":"watch","object":{"noun":"camel","count":"one"}
}]}' | jq .reading.caption
sleep 5
api $ANN $HUNT/fragments/5 | jq .status

# Every text so far that has the first inscription's last two letters before a full stop.
ENDING=$(api $ANN $HUNT/tablets/1 | jq -r '.inscriptions[0].text[-3:]')
api $ANN "$HUNT/search?q=$ENDING" | jq -r '.inscriptions[], .fragments[] | .text + "  " + .scene.caption'
```

Anyone who can reach the server can sign up and host, and with many accounts could fill the disk or a hunt. So a public server needs its own limit on who can reach it.

## How to play

- A request is one or more sentences with full stops between them. Capitals and spacing don't matter.
- The keeper starts with an empty yard, and each sentence adds one event. The yard has to end up with just the challenge's events, in any order. Some events can be put in more than one way.
- A report's verdict is `as_requested`, `other_scene` or `not_understood`. If he doesn't understand a sentence he does nothing, and the report says which it was, and its first unknown word if it has one.
- A challenge is open for three nights, or until the hunt ends. A team has one request a night for each, which any member can replace until dawn.
- A right request earns 3 points for each event on the first night, 2 on the second and 1 on the third. A wrong one costs nothing, so a spare night can test a theory.
- A fragment has one sentence, two from day 10, and three from day 20, when the spaces between its words go too. A third of each sentence's letters are lost, and each shows as `?`, so a lost "sh" is `??`. From day 18, one of its verbs is follow, flee, receive, buy or borrow.
- A reading is one to three events, written as a scene's are. So "the goat follows the child" has the child as its `agent`, and `lead` as its `action`. Just give, sell, lend and show have a `recipient`. You may try a guess on the keeper first.
- A fragment is open for three nights, or until the hunt ends, but a team has only one reading judged. Any member can replace it or take it back until dawn. The status then goes from `open` to `read` if it has just the fragment's events, in any order, and otherwise to `misread`. With no reading, it ends as `closed`.
- A right reading earns what a request does, and a wrong one nothing. Everyone gets the `restored` text and its `scene` after the fragment's last night. A perfect month is 603 points.
- To test a theory about a stem or an ending, search for it. `q=khe` finds it anywhere in a text, `q=khe+` before a space, and `q=khe.` at a sentence's end. The capitals A to Z count as small letters, no character is a wildcard, and captions aren't searched.
- A search matches a fragment by its `restored` text once that's shown. Until then it matches only what's left of the worn `text`, and never a gap, so that nobody can spell a fragment out by searching.
- If your team's code leaks, have its earliest member send `{"all_but":["bob","cy"]}` to `…/team/remove`, with the names of everyone who belongs. In one step, that removes all the others who joined after the sender and changes the code, so a rival's second account can't read it. Removal takes no send, and works while the disk is full. The code also changes when a member deletes their account.
- A new team's name has to differ from the others by more than capitals, invisible characters, or the kind and number of its spaces. The blank Braille pattern, U+2800, counts as a space. Other characters that look blank aren't caught, and nor are look-alike letters, such as a Cyrillic "о" for a Latin "o".

## Known limits

- A clock that's ahead passes nights for good. Putting it right doesn't give them back, even if they ended the hunt.
- An `all_but` that removes nobody still changes the team's code, and takes no send. So a member can repeat it without limit, and the idempotency keys of those calls take room on the disk for up to a day.
- Those who joined a team before removal existed can't remove each other.
- Case is ignored in Unicode's standard way, not the Turkish one, so "IŞIK" and "Işık" are different names.
- Earlier releases kept a team's code when a member deleted their account. A team that lost a rival that way should ask for a new one.

## Routes

| Route | For | What it does |
|-|-|-|
| `POST /join`, `POST /login` | anyone | Take `name` and `password`, and give a bearer `token` |
| `POST /logout`, `DELETE /me` | members | End the session, or the account |
| `POST /hunts` | members | Hosts a hunt, from `title`, `seed`, and optionally `starts_at` and `day_seconds` |
| `GET /hunts` | members | The hunts that you host or play in |
| `GET /hunts/:hunt` | members with the id | Its phase, day and next dawn |
| `POST /hunts/:hunt/teams` | members with the id | Founds a team called `name`, and gives its `code` |
| `POST /hunts/:hunt/join` | members with a code | Joins the team that has that `code` |
| `GET /hunts/:hunt/team` | players | Your team's name, code and members |
| `POST /hunts/:hunt/team/code` | players | Gives your team a new code, so that the old one stops working |
| `POST /hunts/:hunt/team/remove` | players | Removes the teammate called `name`, who has to have joined after you, or every later one who isn't listed in `all_but`, and changes the code |
| `GET /hunts/:hunt/tablets`, `…/tablets/:day` | players, host | The inscriptions so far |
| `GET /hunts/:hunt/challenges`, `…/challenges/:number` | players, host | The challenges so far, with your team's requests and reports |
| `PUT /hunts/:hunt/challenges/:number/request` | players | Leaves `text` for the keeper |
| `GET /hunts/:hunt/fragments`, `…/fragments/:day` | players, host | The fragments so far, with your team's readings |
| `PUT /hunts/:hunt/fragments/:day/reading` | players | Leaves `events` as your team's reading |
| `DELETE /hunts/:hunt/fragments/:day/reading` | players | Takes back tonight's reading, if there is one |
| `GET /hunts/:hunt/search?q=khe` | players, host | The `inscriptions` and `fragments` so far that contain `q`, which has 1 to 100 bytes |
| `GET /hunts/:hunt/standings` | players, host | Each team's `points`, challenges `solved` and fragments `read`, as of this morning |
| `GET /hunts/:hunt/solution` | players, host | The grammar, dictionary and answers, once the hunt is over |
| `GET /healthz` | anyone | Says that the server is up |

An error is JSON, with a code in `error` and a sentence in `message`. NOTES.md has the quotas.

## What's proved and what's tested

The numbers are those of the rules in NOTES.md. The proofs trust sign-in, the store and the cache, are about calls that don't panic, and stop before a reply is turned into JSON.

A proof that says "no route or job" covers the whole server. A proof of what a route accepts or replies covers the function that does its work. It's only tested that the route reads its input rightly, passes it to that function, and adds nothing to the reply. So a call can still be refused for a bad body, the limit on sends or a full disk.

1. **Fair challenges.**
   - Proved: a new hunt has three challenges a day, of one to three events, and each stem and ending in a challenge's answer is on a tablet of that day or an earlier one.
   - Proved: making a hunt ends. It could end by refusing the seed, and it's only tested that seeds give a hunt.
   - Only tested: no answer can be copied from a tablet, and a seed gives the hunt that it gave in earlier releases, unless that had a banned word.
2. **True inscriptions.**
   - Proved: the keeper reads the text of any inscription as exactly its scene. That rests on no two words being spelled alike, which is checked each time a language is invented or loaded.
   - Only tested: the English captions, for every noun and verb, and that the routes show each text beside its own scene.
3. **Any right request.**
   - Proved: the keeper accepts a request just when it spells grammatical sentences whose events are the challenge's, with any white space between the words.
   - Proved: a player's request is taken just when the challenge is open and their team hasn't solved it, and its text is saved as tonight's.
   - Proved: no route or job saves a request for any night but tonight, or with any verdict but the keeper's. The nights that the first release saved aren't checked again.
   - Only tested: the limit on sends lets a busy player through, the grammar has the word order that it names, each verb means what it does in English ("flee" is the converse of "chase", and so on), and a report words the verdict rightly. The solution is only tested too: a test writes every tablet and wins every challenge from it alone.
4. **Nothing early.**
   - Proved, in src/privacy.stet: no reply or refusal about tablets, searches, challenges, requests, standings or the solution depends on a later tablet or challenge, on what the keeper will do tonight, or, until the end, on the answers or on any more of the language than the tablets, fragments and reports have shown. That holds for a team's own members, and for the host. The compiler checks that no other route calls the methods that give out a puzzle's contents or a team's requests.
   - Proved: tablets, challenges, fragments, searches, standings and the solution go just to a hunt's players and its host. No route or job lets anyone join a team in their own hunt, or after the last dawn.
   - Proved: the list of challenges has every one that has been set, with all of the team's past reports.
   - Proved: no day comes before its dawn, by the server's clock, and turning the day catches up with every dawn that has passed.
   - Only tested: the job that turns the days runs on time, and no route shows the seed or the host's id.
   - Known gap: the time that a reply takes can show whether a request is grammatical. On the server's own machine, that takes a few hundred sends.
5. **Scoring once.**
   - Proved: a team has at most one right request for a challenge, and it earns 3, 2 or 1 points for each event, by the night. No route or job changes a past night or a puzzle, or turns the day back.
   - Proved: a team's standing adds up its wins, for challenges and fragments, as of this morning, and its rank is one more than the number of teams with more points. That every team is listed is only tested.
   - Proved: no route or job changes a team's totals without turning the day. So they're worked out once a day and kept in memory. That the route keeps them under the right hunt and day is only tested.
6. **Private requests.**
   - Proved: apart from the standings and the store's rules, a team's requests are only opened for its members. No route or job lets anyone else change them.
   - Proved: the replies of rules 4 and 14 depend on a rival's requests and readings only through its `points`, `solved` and `read`.
   - Only tested: the same of the other routes.
7. **No banned words.**
   - Proved: no word that a new hunt's language can spell, with any of its endings, contains a string on the list. Two words side by side can still spell one, on a tablet or in a restored fragment.
8. **Distinct names.**
   - Proved: no route or job saves a new team whose name counts as the same as another's in its hunt, or a new name or title that counts as illegible.
   - Only tested: which names count as the same, and which as illegible, and that other names are accepted.
9. **Removal.**
   - Proved: no route or job lets anyone remove another member, unless they're a teammate who joined earlier. None takes anyone off a team, even for a deleted account, without changing its code. That the new code differs from the last is checked each time.
   - Proved: the route for joining refuses a team's code while a deleted account still has a place on that team. That the place is soon freed is only tested.
   - Proved: `all_but` picks just the teammates who joined later and aren't listed.
   - Proved: no route or job lets an outsider change a team's code, or lets anyone put someone else on a team. Whoever joins is the team's newest member, and the route for joining takes only its current code.
   - Proved: a removed member is shut out as any outsider is, by rules 4, 6 and 13. While their removal is on record, they can't enter another team in that hunt.
   - Only tested: that record is kept, and nobody can leave a team by themselves except by deleting their account.
   - Only tested: a removed member can't see who's on the team or get an old reply by repeating a request, the route removes those that it has picked and refuses the right calls, and no earlier code comes back.
10. **Saved hunts.**
    - Only tested: the server starts on data from an earlier release, in src/old_release, and shows the same tablets, team, reports and points, and no fragments.
11. **One meaning.**
    - Proved: each sentence of a new hunt's fragments has lost as many characters as a third of its letters, and any grammatical sentence that fits what's left says the same event as the original. From day 20, that covers any way of splitting it into words.
    - Only tested: the scene that a reading has to match, and the restored text, are made of just those original sentences.
    - Only tested: a space is never lost, and the gaps vary. A test also fills every gap from the solution alone, for 50 seeds.
12. **Fair fragments.**
    - Proved: a new hunt has a fragment for each day from 5 to 30, with that day's number of sentences, and a converse verb from day 18. Each of its stems and endings is on a tablet of that day or an earlier one.
    - Checked as each fragment is made: its worn text shows no banned string, even across a space or a full stop. A gap is enough to break one up.
    - Only tested: the routes show its worn text from its day on, and its events come up nowhere else. They're drawn as the tablets' are, so that they make sense.
13. **Private and final readings.**
    - Proved: apart from the standings and the store's rules, a team's readings are only opened for its members. No route or job lets anyone else change one, or changes one after its dawn. One can be saved only for tonight, and only during the fragment's three nights.
    - Proved: a player's reading is saved, or taken back, just when the fragment is `open` for their team. After dawn it's `read` just if it has the fragment's events and no others, and earns 3, 2 or 1 points for each sentence, by the night.
    - Only tested: which bodies get 400, and what takes a send.
14. **No early verdict.**
    - Proved, in src/privacy.stet: no reply or refusal about fragments, readings or the things in rule 4 depends on a later fragment, or on whether tonight's reading is right. Until a fragment's last night has passed, they depend on what it says only through its worn text and past nights' verdicts. The compiler checks that no other route calls the methods that give out a fragment or a reading.
15. **The same seeds.**
    - Only tested: a hundred seeds give the languages, tablets and challenges that they gave before there were fragments, and a seed keeps its fragments.
16. **True matches.**
    - Proved: every text that a search lists contains what was searched for, in small letters. For a fragment, that's its restored text if that's shown, and otherwise its worn text.
    - Proved: a search misses no inscription so far, and no restored fragment, that contains it.
    - Only tested: how `q` is read and which get 400, which worn texts are found, and that each text is listed once, in order, and as its own route shows it.
17. **Free searches.**
    - Checked by the compiler: the route saves nothing, and never calls the limit on sends.
18. **Final nights.**
    - Proved: by rules 4, 5 and 14, a verdict is shown only once the day has turned, and the day never goes back. No route or job turns the day in the same change as it saves a request or a reading, where a refusal would undo it.
    - Only tested: no refusal gives a verdict before the new day is saved, even with a full disk, a crash or a clock that goes back in mid-call.

The store also checks its proved rules on every change. The quotas on hunts, teams and members are only checked there, at run time.

Tests also play a whole month, send requests and readings at the same time, and simulate crashes, power cuts and full disks. test/run.stet plays against the built server.

slow/memory.stet gives the server more data than its memory could hold, and slow/standings.stet has a full hunt's 500 teams all ask at once. `stet test` leaves them out, so run each like this after a change to what's stored or how it's read:

    stet build
    (top=$PWD; cd "$(mktemp -d)" && PROGRAM=$top/tmp/main PORT=8099 URL=http://127.0.0.1:8099 stet run "$top/slow/memory.stet")
