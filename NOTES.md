# Notes

## Open questions
- Does each team get inscriptions of its own? The spec says "the team's inscriptions". Here every team in a hunt gets the same ones, so that scores compare fairly, and a team that joins late gets all the earlier days.
- Should a seed give the same language to every host? Here it doesn't: a player could then host a hunt with a guessed seed, such as 42, and read the answers. The same host always gets the same hunt from the same seed.

## Rules that must always hold
1. I can answer every challenge with words and endings that my inscriptions have already shown.
2. Every inscription says exactly the scene that comes with it.
3. The keeper accepts any grammatical request that arranges the scene, however I put it, and no other.
4. Nobody learns anything early: not tomorrow's tablets, what the keeper will do tonight, or the key to the language.
5. A challenge scores once for my team, and what the keeper did on a past night never changes.
6. Only my team can read or change my team's requests.

## Other rules
- The host is trusted: they can learn the answers by running a quick hunt with the same seed, so they can't join a team in their own hunt. A host who reuses a seed gives its earlier players the answers.
- A seed that makes no hunt is refused with `bad_seed`. No such seed is known.
- Hunts aren't listed. Any member who has a hunt's id can found a team in it, until it's over.
- A member has one team in a hunt, and can't leave it or switch. Nothing stops a person from having two accounts.
- Team names in a hunt differ by more than case or the spaces around them.
- The standings show everyone in a hunt each team's points, and how many challenges it has solved. Teams with equal points share a rank.
- Days are counted from the hunt's start, which is now or within ten years. A day lasts from 1 second to 24 hours, and days pass while the server is down.
- A request may use words that no tablet has shown yet.
- Deleting an account takes the member off their teams. Their hunts, teams and requests stay.
- A session lasts 90 days.
- Quotas: a member hosts 100 hunts and plays in 100, a hunt has 500 teams, and a team has 50 members. A title or a team's name has 200 bytes, and a request 1,000.
