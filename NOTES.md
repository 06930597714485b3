# Notes

## Open questions
- Does each team get inscriptions of its own? The spec says "the team's inscriptions". Here every team in a hunt gets the same ones, so that scores compare fairly, and a team that joins late gets all the earlier days.
- Should a seed give the same language to every host? Here it doesn't: a player could then host a hunt with a guessed seed, such as 42, and read the answers. The same host always gets the same hunt from the same seed.

## Rules that must always hold
1. I can answer every challenge with words and endings that my inscriptions have already shown.
2. Every inscription says exactly the scene that comes with it.
3. The keeper accepts any grammatical request that arranges the scene, however I put it, and no other.
4. Nobody learns anything early: not tomorrow's tablets, what the keeper will do tonight, or the key to the language.
5. A challenge scores once for my team, and what the keeper did on a past night never changes.
6. Only my team can read or change my team's requests.
