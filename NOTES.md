# Notes

## Rules that must always hold
1. I can answer every challenge and read every fragment with stems and endings that the tablets have shown by its day.
2. Every inscription says exactly the scene that comes with it.
3. The keeper accepts any grammatical request that arranges the scene, however I put it, and no other.
4. Nobody learns anything early: not a later day's puzzles, tonight's verdict on a request or a reading, a fragment's restored text or scene before its last night has passed, or the key to the language. That's about what a reply says, and not how long it takes.
5. A challenge scores once for my team, and only one of our readings of a fragment is judged. A past night never changes, and once any reply has shown its verdict, it never reopens.
6. Only my team can read or change my team's requests and readings.
7. No word of a new hunt, with any of its endings, contains a banned string, and no worn text shows one, even across words. The list is in src/language.stet.
8. A new team's name differs from the others in its hunt by more than case, invisible characters, the spaces around it, or the kind and length of a run of white space.
9. Once someone is off my team, however they went, they can't get back in, or read or change anything of ours, unless we give them the code again.
10. Each worn sentence has exactly one meaning, which comes up nowhere else in the hunt. However I fill its gaps to make a grammatical sentence, even a silly one or with words not yet shown, it says the event that scores.
11. Every text that a search lists really contains what I searched for. A search changes nothing, and takes none of my sends.
12. A host's seed always gives the same language, tablets, challenges and fragments.
13. No upgrade changes a saved hunt's tablets, teams, reports or points, even if it has a word or a name that would now be refused. One that was saved without fragments never gets any.

## Other rules
SPEC.md and README.md give the rest.

### Accounts and limits
- One address can sign up 600 accounts an hour, and a session lasts 90 days.
- An account hosts at most 100 hunts and plays in 100. Finished hunts stay, and count, even rehearsals. A hunt has at most 500 teams, and a team 50 members. A title or a team's name has at most 200 bytes, and a request 1,000.
- A member gets 100 sends back each hour, and gets 429 when they have none. A call takes its send even if it then gets 403, 404 or 409.
- Deleting an account takes the member off their teams. The old codes are unknown at once, and the new ones show within seconds. Their hunts, teams, requests and readings stay, and so does the standing of a team with nobody left.

### Hunts
- A seed that makes no hunt is refused with `bad_seed`. No such seed is known.
- Every team in a hunt gets the same inscriptions, and a team that joins late gets all the earlier days.
- Days pass while the server is down, but not while the disk is full. New requests and readings are then refused, and once a dawn is overdue they get 507, whatever the verdict would be. Those nights aren't given back.
- Teams with equal points share a rank. If a full hunt's 500 teams all ask for the standings at once, they get them within five seconds on four cores, however long their requests were.

### Teams
- A new team name or hunt title gets 400 if it has a control character (category Cc), U+2028 to U+202E or U+2066 to U+2069, or nothing but white space, U+2800 and invisible characters (Unicode's default ignorable ones). One that's accepted is shown as it was typed.
- A member has one team in a hunt, and can't leave it or switch. Nothing stops a person from having two accounts.
- A code can be changed, and a member removed, before, during or after the hunt.
- A removal takes a `name`, or an `all_but` of up to 50 names, in any case. Both, neither or a null is 400. A name that isn't on the team is 404, and changes nothing. In `all_but`, listing yourself, a senior or a name twice is harmless.
- A removed member is answered as an outsider is, and the hunt leaves their list and their quota. The team keeps its requests, readings and points. Until the hunt is over they can come back by its current code, as its newest member, but they can't found or join another team.
- A reply with a team's code isn't sent again for a repeated idempotency key. The repeat gets 409 `already_done`, even from a member who has since been removed.

### Requests, fragments and searches
- A request may use words that no tablet has shown yet. Any Unicode white space in it counts as a space, but a zero-width character doesn't.
- A gap in a fragment never stands for a space or a full stop. A gap is enough to break up a banned string across words, so "sh?t" can show.
- A reading is shown as any scene is, with a caption and each event once. Repeats count toward the three events that can be sent.
- The host sees a fragment as a team with no reading does.
- A search with a bad `q` gets 400 before any 403 or 404. Only the first `q` counts, and bytes that aren't UTF-8 count as U+FFFD.
