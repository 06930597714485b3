const farmer = Group { noun: :farmer, count: :one }
const geese = Group { noun: :goose, count: :many }
const thieves = Group { noun: :thief, count: :two }
const chase = Event { agent: geese, action: :chase, object: farmer }
const sale = Event { agent: farmer, action: :sell, object: geese, recipient: thieves }

test "a caption tells each event in English, once" {
  expect Scene { events: [chase, sale, chase] }.view().caption
    == "many geese chase one farmer; one farmer sells many geese to two thieves"
}

test "scenes are the same if they have the same events, in any order" {
  scene = Scene { events: [chase, sale] }
  turned = Event { agent: farmer, action: :chase, object: geese }
  expect scene.is_same_as(Scene { events: [sale, chase, sale] })
  expect not scene.is_same_as(Scene { events: [chase, chase] })
  expect not scene.is_same_as(Scene { events: [turned, sale] })
  expect not scene.is_same_as(Scene { events: [chase, sale, turned] })
}

test "an event with a missing or a spare recipient is told just which actions have one" {
  (action, is_given) = (each(Action.all), each(true, false))
  sent = if is_given { sale } else { chase }
  text = json.encode(sent).replace(sent.action.name, action.name)
  _ = json.decode<Event>(text) catch refusal {
    expect is_given != action.has_recipient
    for other in Action.all {
      expect "{refusal}".contains(other.name) == other.has_recipient
    }

    return
  }

  expect is_given == action.has_recipient
}

// The captions are all that players have to go on, so the English is written out again here.
test "every noun has its English singular and plural" {
  captions = Noun.all.map(noun => Count.all.map(count => Group { noun, count }.caption()))
  english = [
    "farmer farmers", "scribe scribes", "priest priests", "weaver weavers", "potter potters",
    "soldier soldiers", "merchant merchants", "queen queens", "child children", "thief thieves",
    "goat goats", "ox oxen", "donkey donkeys", "dog dogs", "goose geese",
    "lamb lambs", "pig pigs", "camel camels", "cat cats", "monkey monkeys",
    "jar jars", "loaf loaves", "basket baskets", "ingot ingots", "cloak cloaks",
    "fig figs", "lamp lamps", "rope ropes", "drum drums", "knife knives",
  ]
  expect captions.size == english.size
  for at, forms in english {
    [singular, plural] = forms.words().list() else panic("a noun has two forms")
    expect captions[at] == ["one {singular}", "two {plural}", "many {plural}"]
  }

  // Endings go by kind, which players have to be able to tell from the English.
  expect Noun.all.map(noun => noun.kind)
    == List.filled(10, Kind.person) + List.filled(10, Kind.animal) + List.filled(10, Kind.good)
}

fn captions_of_actions_by(agent: Group) -> List<Text> {
  Action.all.map(action => {
    recipient: Group? = if action.has_recipient { thieves } else { none }
    Event { agent, action, object: geese, recipient }.caption()
  })
}

test "every action has its English verb, which agrees with the agent" {
  expect captions_of_actions_by(farmer) == [
    "one farmer watches many geese",
    "one farmer leads many geese",
    "one farmer chases many geese",
    "one farmer carries many geese",
    "one farmer washes many geese",
    "one farmer hides many geese",
    "one farmer gives many geese to two thieves",
    "one farmer sells many geese to two thieves",
    "one farmer lends many geese to two thieves",
    "one farmer shows many geese to two thieves",
  ]

  (count, queens) = each((Count.two, "two queens"), (Count.many, "many queens"))
  expect captions_of_actions_by(Group { noun: :queen, count }) == [
    "{queens} watch many geese",
    "{queens} lead many geese",
    "{queens} chase many geese",
    "{queens} carry many geese",
    "{queens} wash many geese",
    "{queens} hide many geese",
    "{queens} give many geese to two thieves",
    "{queens} sell many geese to two thieves",
    "{queens} lend many geese to two thieves",
    "{queens} show many geese to two thieves",
  ]
}
