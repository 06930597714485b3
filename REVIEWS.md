# Reviews

## 2027-01-08, at 33244e9: no bug found

### What I tried
All of this ran on the built server, but for the clock and the full disk, which were simulated.
- **1,500 random seeds**, against a separate parser that I wrote from each solution. Every inscription, answer and fragment said its scene, the answers and fragments used only what had been shown, and each worn sentence had one meaning. 7,500 searches gave just the right texts, in order.
- **A month for five teams**, with right, wrong, mirrored and oddly spaced requests, readings left and taken back, searches of open fragments, and seven kills. Each morning's reports, statuses and standings matched my own count, and perfect play got 603.
- **Odd input:** 31 query strings, the edges of each number, date and size, bad readings, 30 team names, and removing members with unusual names.
- **Callers:** strangers, a removed member's repeats, deleted accounts whose names were taken again, and races for a name, a team's last places, the last sends and one idempotency key.
- **Data:** an upgrade from the release before fragments, a second server on the folder, a link to it, replacing it while in use, and cutting or deleting each file. Each time the data was kept, or the server refused, with one exception. If the journal is cut in half after a kill, the server logs that and starts with what's left, which is the store's way with a torn write.
- **The largest hunt:** 500 teams, with 143,500 requests and readings. All were taken.
- README.md's example runs as written.

### For the owner to decide
None of these breaks a rule as NOTES.md has it, but each could hurt a user.
1. **A search can miss a word in an open fragment.** It goes by the worn text for three days, though the ticket asks for the restored one. This is the open question in NOTES.md. I'd keep it, as free searches would otherwise spell out the answer.
2. **A clock that's set back can give a request a second chance.** I left a wrong request on a challenge's last night, and sent another just after dawn, before the job had turned the day. Its 409 `closed` showed that the first was wrong. With the clock set back, the right request was then taken, and solved the challenge. Readings don't have this gap.
3. **A removed rival with a second account gets back in.** The second account read the new code, and the first rejoined with it, as README.md warns.
4. **A full disk costs teams their nights.** The hunt showed day 1 for four days, and then jumped to day 5, with day 1's challenges closed. Asking for a new code also gets 507 while the disk is full, so a leaked code can then be changed only by removing someone.
5. **The standings are slow in a full hunt.** With 500 teams that each sent three short requests a challenge, one call takes about 0.1 s. When all 500 asked at once, as they might at dawn, the last waited 27 s. With every request at 1,000 bytes, one call takes 1 s, and 363 of the 500 got 429, 503 or 504. A player in another hunt wasn't held up.
6. **A team can still pass for another.** "Owls" followed by U+2800, the blank Braille pattern, is accepted beside "Owls", and so is a name of U+2800 alone. It shows as a blank, but Unicode counts it as neither white space nor ignorable.
7. **Words side by side can spell a banned string.** Of the 1,500 hunts, 230 had a tablet with one across a space, and 154 had such a restored fragment, as in "tishevushi tubes". The owner has allowed this. The list is short too: 48 hunts had "anus" in a word on a tablet, 23 had "puta" and 4 had "kunt".

README.md also says that a reply's time can show whether a request is grammatical. Over 400 sends of each kind, the medians were 1,456 and 1,437 µs.
