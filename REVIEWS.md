# Reviews

## 2027-01-08, at 33244e9: no bug found

### What I tried
All of this ran on the built server, but for the clock and the full disk, which were simulated.
- **1,500 random seeds**, against a separate parser that I wrote from each solution. Every inscription, answer and fragment said its scene, the answers and fragments used only what had been shown, and each worn sentence had one meaning. 7,500 searches gave just the right texts, in order.
- **A month for five teams**, with right, wrong, mirrored and oddly spaced requests, readings left and taken back, searches of open fragments, and seven kills. Each morning's reports, statuses and standings matched my own count, and perfect play got 603.
- **Odd input:** 31 query strings, the edges of each number, date and size, bad readings, 30 team names, and removing members with unusual names.
- **Callers:** strangers, a removed member's repeats, deleted accounts whose names were taken again, and races for a name, a team's last places, the last sends and one idempotency key.
- **Data:** an upgrade from the release before fragments, a second server on the folder, a link to it, replacing it while in use, and cutting or deleting each file. Each time the data was kept, or the server refused, with one exception. If the journal is cut in half after a kill, the server logs that and starts with what's left, which is the store's way with a torn write.
- **The largest hunt:** 500 teams, with 143,500 requests and readings. All were taken.
- README.md's example runs as written.

### For the owner to decide
None of these breaks a rule as NOTES.md has it, but each could hurt a user.
1. **A search can miss a word in an open fragment.** It goes by the worn text for three days, though the ticket asks for the restored one. This is the open question in NOTES.md. I'd keep it, as free searches would otherwise spell out the answer.
2. **A clock that's set back can give a request a second chance.** I left a wrong request on a challenge's last night, and sent another just after dawn, before the job had turned the day. Its 409 `closed` showed that the first was wrong. With the clock set back, the right request was then taken, and solved the challenge. Readings don't have this gap.
3. **A removed rival with a second account gets back in.** The second account read the new code, and the first rejoined with it, as README.md warns.
4. **A full disk costs teams their nights.** The hunt showed day 1 for four days, and then jumped to day 5, with day 1's challenges closed. Asking for a new code also gets 507 while the disk is full, so a leaked code can then be changed only by removing someone.
5. **The standings are slow in a full hunt.** With 500 teams that each sent three short requests a challenge, one call takes about 0.1 s. When all 500 asked at once, as they might at dawn, the last waited 27 s. With every request at 1,000 bytes, one call takes 1 s, and 363 of the 500 got 429, 503 or 504. A player in another hunt wasn't held up.
6. **A team can still pass for another.** "Owls" followed by U+2800, the blank Braille pattern, is accepted beside "Owls", and so is a name of U+2800 alone. It shows as a blank, but Unicode counts it as neither white space nor ignorable.
7. **Words side by side can spell a banned string.** Of the 1,500 hunts, 230 had a tablet with one across a space, and 154 had such a restored fragment, as in "tishevushi tubes". The owner has allowed this. The list is short too: 48 hunts had "anus" in a word on a tablet, 23 had "puta" and 4 had "kunt".

README.md also says that a reply's time can show whether a request is grammatical. Over 400 sends of each kind, the medians were 1,456 and 1,437 µs.

## 2027-01-08, a second review, at 4d5917e: no bug found

### What I tried
I looked where the review above didn't. All of this ran on the built server, but for the clock, which was simulated.
- **Solving from the tablets alone.** For 1,000 hunts, a learner kept every word order and way of splitting the words that fitted the tablets so far. It knew the grammar's general form, but not the solution. On each challenge's first day, all that it kept gave the right answer. No fragment's event came up elsewhere.
- **174,000 seeds.** Each made a puzzle, with no `bad_seed`, panic or timeout.
- **Upgrading from the first release,** with 1,200 hunts: directly, by way of a later release, and 25 times with kills around its startup. The tablets, teams, reports, standings and solutions were the same. Old idempotency keys still worked. The old build refused the upgraded data, and left it usable.
- **20 kills while busy,** over 82,000 requests and 5,700 new hunts. Nothing that had been acknowledged was lost. After a restart or a frozen process, the days caught up within a second. When disk writes failed, requests got 507, and the server recovered by itself.
- **A change in mid-call.** I held back a body while its sender was removed, logged out or deleted their account, or while the last night passed. Each call was refused.
- **Idempotency keys** reused on another route, by a teammate, and after dawn. No repeat undid a teammate's reading.
- **Odd input:** misspelled and repeated fields, time zones, a leap second, requests of NULs, emoji or just full stops, and team names with each of 3,016 pairs of cases (see 5). The log had no code, token or request.
- **Load:** one account kept 800 calls to host a hunt going, and a player's requests still took under 60 ms. 10,000 hunts fitted in a memory limit of 128 MB. slow/memory.stet passes.

### For the owner to decide
Each of these follows from a rule that you chose or could fairly want, but could hurt a user.
1. **A rival can dodge removal and keep the code.** Mal joined the Owls by a leaked code. When Ann asked for a new one, he read it and deleted his account. Her removal got 404 and left the code as it was, and the list of members showed only her. So she had done all that README.md advises. Mal then signed up again, joined, read and replaced her request, and deleted that account too. She needed to ask for another code once the list was clean, and nothing tells her so.
2. **A rival who joined before removal existed can never be shut out.** In data from the first release, the founder's removal of a later joiner got 403 `not_senior`, as you asked. The rival then read the new code and replaced the team's request.
3. **One person with a hunt's id can fill it for good.** Signing up, founding a team and deleting the account 500 times took 6 s, within the limit on sign-ups. A real player then got 409 "This hunt already has 500 teams." The empty teams stay in the standings, and the host can't remove them. README.md warns that many accounts could fill a hunt.
4. **A clock that's briefly ahead costs nights for good.** With the clock 31 days fast for three seconds, a hunt on day 1 ended. Once the clock was right again, it still showed its solution and refused requests.
5. **Turkish capitals get past the check on names.** "IŞIK" is accepted beside "Işık", and "ipek" beside "İpek". That's against the letter of rule 8, but it's Unicode's standard way to ignore case, which your ticket on names kept. Of the 3,016 pairs, only "ı" and "I" got through.
