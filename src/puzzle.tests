import codec
import server/rules
import server/saved_state
import server/saved_state_disk
import server/scenarios
import server/two_worlds
import ./calendar { Calendar }
import ./banned { banned_in }
import ./grammar { Morpheme, Role, Verb, Word }
import ./main
import ./playing { found_team, id_of, join_team, remove_teammate, many_sends, send, sign_up }
import ./scenes { Count, Group, Noun }
import ./state { database, Hunt }

test "a host's seed always gives the same puzzle, and another host's doesn't" {
  puzzle = Puzzle("hal", 42)
  expect puzzle == Puzzle("hal", 42)
  expect puzzle.language != Puzzle("hal", 43).language
  expect puzzle.language != Puzzle("ann", 42).language
}

// This looks at the texts that players get, and not at the sentences behind them.
test "inscriptions parse back, and have the pieces of an answer that wins" (seed: Int) {
  puzzle = Puzzle("hal", seed)
  draft = puzzle.language.draft
  var corpus = ""
  for day in 1..=days_in_hunt {
    for Inscription { text, scene } in (puzzle.inscriptions(day, day)
        else panic("the day has come")) {
      expect keeper.carry_out(puzzle.language, text, scene) == :as_requested(scene)
      corpus.add(text)
    }

    for challenge in puzzle.challenges.filter(challenge => challenge.day == day) {
      pieces = challenge.answer.flat_map(sentence => draft.grammar.morphemes_in(sentence))
      expect pieces.all(piece => corpus.contains(draft.sound(piece)))

      request = challenge.answer_in(puzzle.language)
      expect keeper.carry_out(puzzle.language, request, challenge.goal()) is :as_requested(_)
    }
  }
}

test "nothing is given out before its day" {
  puzzle = Puzzle("hal", 1)
  expect puzzle.inscriptions(1, 0) is none and puzzle.inscriptions(3, 2) is none
  expect puzzle.challenges_by_number(0).is_empty()
  expect puzzle.challenges_by_number(2).keys() == [1, 2, 3, 4, 5, 6]
  expect puzzle.revealed_language(30) is none
}

// A host may rehearse a seed, and play it after the server has been upgraded. The last challenge
// depends on every draw before it.
test "a seed gives the puzzle that it gave in earlier releases" {
  puzzle = Puzzle("hal", 42)
  expect puzzle.inscriptions(1, 1)?.first()?.text == "tagukhpapi taththa makhegmegu."
  expect puzzle.challenges[89].answer_in(puzzle.language)
    == "gamtepi thuguslusi khugeli bathikhtigu. misulkhupi bukhili bupakhugu. malpapi situvli sekhitigu."

  // This one's first language has a banned word.
  redrawn = Puzzle("hal", 77)
  expect redrawn.challenges[89].answer_in(redrawn.language)
    == "sazuru vekegutu gagatakhi diderakhi. zesigga thekatguva rakhrathi. zusiga revatguka thuzigratu."
}

// The hash is from the last release that had no fragments.
test "a hundred seeds keep their languages, tablets and challenges" {
  var written = ""
  for seed in 0..100 {
    puzzle = Puzzle("hal", seed)
    written.add(puzzle.language.draft.sounds.values().join(" "))
    for tablet in puzzle.tablets.flat_map(day => day) { written.add(puzzle.language.write(tablet)) }
    for challenge in puzzle.challenges { written.add(challenge.answer_in(puzzle.language)) }
  }

  expect codec.hex(sha256.sha256(written))
    == "881a49e95d63b1672c5d1e3372b043a8eef2d1d232a6fd51c92671d3b5bb34f8"
}

test "a seed keeps its fragments" {
  expect Puzzle("hal", 42).fragments[25].text()
    == "bat?ikhm?pi?ubl?thukh????. bupa?ap??i?u?th?bat?ikhme??. ??a?hlupib?mi?t??epupe?u."
}

test "a seed has fragments even if each of day 18's converse verbs makes a banned string" {
  fragments = Puzzle("hal", each(1748, 5636, 9823)).fragments
  expect fragments.size == 26
  for fragment in fragments { expect banned_in(fragment.text().replace(" ", "")) == [] }
}

test "the seeds that once gave obscene tablets give clean ones, and always the same" {
  seed = each(77, 40, 210)
  puzzle = Puzzle("hal", seed)
  expect puzzle == Puzzle("hal", seed)
  for sentence in puzzle.tablets.flat_map(found => found) {
    expect banned_in(puzzle.language.write(sentence)) == []
  }
}

test "no word that a new hunt's language can spell has a banned string" (drawn: Int) {
  draft = Puzzle("hal", each(drawn, 77, 40, 210)).language.draft
  for count in Count.all {
    verbs = Verb.all.map(verb => Word.verb(verb, count))
    nouns = Noun.all.flat_map(noun => Role.all.map(role => Word.noun(Group { noun, count }, role)))
    for word in verbs + nouns {
      sounds = draft.grammar.morphemes(word).map(morpheme => copy draft.sound(morpheme))
      expect banned_in(sounds.join("")) == []
    }
  }
}

// Returns a puzzle that has the same first day, and differs in all that's still secret then.
fn Puzzle.with_other_future(self) -> Puzzle {
  var draft = @language.draft, other = self
  shown = @tablets[0].flat_map(tablet => draft.grammar.morphemes_in(tablet))
  for morpheme, sound in @language.draft.sounds {
    if not shown.has(morpheme) { draft.sounds[morpheme] = "x{sound}" }
  }

  draft.grammar.partner = if draft.grammar.partner is :after_object {
    :before_object
  } else {
    :after_object
  }

  other.language = Language.of(draft) else panic("no other word has an x")
  other.tablets = @tablets[..1] + @tablets[1..].map(found => copy found[1..]).reversed()

  first = @challenges[..3].map(it => Challenge { ..it, answer: it.answer.map(put_backward) })
  later = @challenges[4..].map(it => Challenge { ..it, answer: @challenges[0].answer })
  other.challenges = first + later
  other
}

fn put_backward(sentence: Sentence) -> Sentence {
  if sentence.verb is :lead { Sentence { ..sentence, verb: :follow } } else { sentence }
}

// No two seeds share a first day, so this program puts hunts straight into the store. Its arguments
// are which future to use, the host of a hunt that starts now, and the host of one that's over.
fn plant_hunts() {
  [future, host, rehearser] = Env.args().map(arg => "{arg}") else panic("it takes three arguments")
  puzzle = if future == "own" { Puzzle("hal", 1) } else { Puzzle("hal", 1).with_other_future() }
  opened = saved_state_disk.open(database)
  operator = opened.operator()
  with saved_state.Store = take opened {
    for (id, member, age) in [("clay", host, 0s), ("rehearsal", rehearser, 24h * 31)] {
      database.change(rules.no_caller(), (state, tx) => {
        tx.act_for(operator, member)
        calendar = Calendar(tx.now - age, 86_400).advanced_to(tx.now)
        state.hunts.insert(id, Hunt { host: member, title: "Clay", calendar })
        state.puzzles.insert(id, puzzle)
      })
    }
  }
}

fn run_planter(_program: Str) -> u8 {
  plant_hunts() catch _ { return 1 }
  0
}

fn with_planter(scene: fn()) {
  scenarios.run(main.main, settings: [many_sends], other_programs: run_planter, scene)
}

// Cy has rehearsed the puzzle, and so knows which world it is.
test "not even a team's own members can tell its verdict, or anything that's still to come"
    with scenarios {
  set_time_limit(10m)

  // "Follow" hasn't been shown, so this request is right in one world and nonsense in the other.
  puzzle = Puzzle("hal", 1)
  at = puzzle.challenges[..3].find_where(it => it.answer[0].verb is :lead) else panic("one leads")
  challenge = puzzle.challenges[at]
  request = puzzle.language.write(put_backward(challenge.answer[0]))
  expect puzzle.carry_out(request, challenge) is :as_requested(_)
  expect puzzle.with_other_future().carry_out(request, challenge) is :not_understood(_)

  // The calls of all three outsiders are more than one run can hold.
  is_team = each(true, false)
  two_worlds.run(with_planter, worlds => {
    (hal, ann, bob, cy) = (sign_up("hal"), sign_up("ann"), sign_up("bob"), sign_up("cy"))
    hosts = "{id_of("hal")} {id_of("cy")}"
    _ = worlds.secretly_either(
      owner: cy,
      outsiders: if is_team { [ann, bob] } else { [hal] },
      () => plant("own {hosts}", cy),
      () => plant("other {hosts}", cy),
    )

    hunt = "/hunts/clay"
    _ = join_team(bob, hunt, found_team(ann, hunt, "Owls").text_at("code"))
    for member in [ann, bob] { expect send(member, hunt, at + 1, request).status() == 200 }
    for number in [4, 90] { expect send(ann, hunt, number, request).status() == 404 }
    for outsider in [ann, bob, hal] { _ = remove_teammate(outsider, hunt, "nobody") }
    worlds.also_get([
      "/hunts/rehearsal/solution",
      "{hunt}/tablets/1",
      "{hunt}/tablets/2",
      "{hunt}/challenges/{at + 1}",
      "{hunt}/challenges/4",
      "{hunt}/challenges/90",
      "{hunt}/search?q=.",
      "{hunt}/search?q=x",
    ])
  })
}

fn plant(arguments: Str, rehearser: scenarios.TestClient) -> scenarios.Reply {
  scenarios.kill()
  expect scenarios.run_command(arguments, program: "plant").exit_code == 0
  scenarios.start([])
  rehearser.get("/hunts")
}
