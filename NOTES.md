# Notes

## Rules that must always hold
1. I can answer every challenge with words and endings that my inscriptions have already shown.
2. Every inscription says exactly the scene that comes with it.
3. The keeper accepts any grammatical request that arranges the scene, however I put it, and no other.
4. Nobody learns anything early: not tomorrow's tablets, what the keeper will do tonight, or the key to the language. That's about what a reply says, and not how long it takes.
5. A challenge scores once for my team, and what the keeper did on a past night never changes.
6. Only my team can read or change my team's requests.
7. No word of a new hunt, with any of its endings, contains a banned string. The list is in src/language.stet.
8. A new team's name differs from the others in its hunt by more than case, invisible characters, the spaces around it, or the kind and length of a run of white space.
9. Once someone is off my team, however they went, they can't get back in, or read or change anything of ours, unless we give them the code again.
10. Saved hunts keep their tablets, teams, reports and points. They get no fragments, even if they haven't started.
11. Each worn sentence has exactly one meaning. However I fill its gaps to make a grammatical sentence, even a silly one or with words not yet shown, it says the event that scores.
12. A fragment uses only stems and endings that the tablets have shown by its day, and none of its events comes up anywhere else in the hunt. It shows no banned string, even across words.
13. Readings are as private and final as requests, and my team has only one judged for each fragment.
14. Nothing tells anyone before dawn whether a reading is right. Nobody gets a fragment's restored text or scene until its last night has passed.
15. Fragments change no seed's language, tablets or challenges, and a host's seed always gives the same fragments.
16. Every text that a search lists really contains what I searched for.
17. A search changes nothing, and takes none of my sends.
18. Once any reply has shown a night's verdict, that night never reopens.

## Other rules
- Anyone may sign up, 600 an hour from one address, and host. The quotas are for each account.
- The host's id goes into the seed, so a player can't host a hunt with a guessed seed and read the answers. The same host always gets the same hunt from the same seed.
- Every team in a hunt gets the same inscriptions, and a team that joins late gets all the earlier days.
- Finished hunts stay, and count toward the quotas, even rehearsals.
- The host is trusted: they can learn the answers by running a quick hunt with the same seed, so they can't join a team in their own hunt. A host who reuses a seed gives its earlier players the answers.
- A seed whose language would have a banned word gives another hunt, always the same one. Hunts that were saved with such a word keep it.
- A seed that makes no hunt is refused with `bad_seed`. No such seed is known.
- Hunts aren't listed. Any member who has a hunt's id can found a team in it, until it's over.
- A member has one team in a hunt, and can't leave it or switch. Nothing stops a person from having two accounts.
- Any member can give their team a new code, in any phase. The old one is then unknown.
- A member can remove a teammate who joined after them, in any phase, and that changes the code too. Those who joined before the order was kept count as having joined together, first.
- A removed member is answered as an outsider is, and the hunt leaves their list and their quota. The team keeps its requests, readings and points.
- The name of a member to remove or keep may be in any case, as when they log in.
- A reply with a team's code isn't sent again for a repeated idempotency key. The repeat gets 409 `already_done`, even from a member who has since been removed.
- A removed member can come back by the team's current code, as its newest member, until the hunt is over. They can't found or join another team in that hunt.
- A new team name or hunt title is refused with 400 if it has a control character (category Cc), U+2028 to U+202E or U+2066 to U+2069, or nothing but white space and invisible characters (Unicode's default ignorable ones).
- In names and titles, the blank Braille pattern U+2800 counts as white space.
- A name is shown as it was typed. Saved names stay, even those that would now clash or be refused.
- The standings show everyone in a hunt each team's points, how many challenges it has solved, and how many fragments it has read. Teams with equal points share a rank.
- If a full hunt's 500 teams all ask for the standings at once, they get them within five seconds on four cores, however long their requests were.
- Days are counted from the hunt's start, which is now or within ten years. A day lasts from 1 second to 24 hours, and days pass while the server is down.
- Any Unicode white space in a request counts as a space. A zero-width character doesn't.
- A member has 1,000 sends at once, unless `SEND_BURST` says otherwise, and gets 100 back each hour. More get 429. Leaving a request, leaving or taking back a reading, asking for a new code and joining by a code each take one, even if they then get 403, 404 or 409.
- Removal is never limited. It takes a `name`, or `all_but`, a list of up to 50. Both, neither or a null is 400.
- `all_but` removes every later teammate who isn't listed, in one step, and changes the code even if nobody goes. Listing yourself, a senior or a name twice is harmless. A name that isn't on the team is 404, and changes nothing.
- While the disk is full, days don't turn, and new requests and readings are refused. Once a dawn is overdue they get 507, whatever the verdict would be. Those nights aren't given back.
- A request may use words that no tablet has shown yet.
- A gap in a fragment stands for exactly one letter. Spaces and full stops aren't letters.
- A gap is enough to break up a banned string across a fragment's words. So "sh?t" can show, and a restored text can have "shi t", as a tablet can.
- Any of a fragment's sentences may be the one with the converse verb.
- A reading is shown as any scene is, with a caption and each event once. Repeats count toward the three events that can be sent.
- The host sees a fragment as a team with no reading does.
- A search matches a fragment by its restored text once its last night has passed. Until then it goes by the worn text, even for the host or a team that has read it, and nothing matches a gap, not even "?".
- A search with a bad `q` gets 400 before any 403 or 404. Only the first `q` counts, and bytes that aren't UTF-8 count as U+FFFD.
- Deleting an account takes the member off their teams, and changes those teams' codes. The old code is unknown at once, and the new one shows within seconds. Their hunts, teams, requests and readings stay, and so does the standing of a team with nobody left.
- A session lasts 90 days.
- Quotas: a member hosts 100 hunts and plays in 100, a hunt has 500 teams, and a team has 50 members. A title or a team's name has 200 bytes, and a request 1,000.
