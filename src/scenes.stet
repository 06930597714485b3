// What the language talks about: people and animals doing things with each other and with goods.
// None of this depends on a hunt's seed.
import json { Json }

pub type Kind = person | animal | good

pub table Noun | kind: Kind | plural: Str {
  farmer       | :person    | "farmers"
  scribe       | :person    | "scribes"
  priest       | :person    | "priests"
  weaver       | :person    | "weavers"
  potter       | :person    | "potters"
  soldier      | :person    | "soldiers"
  merchant     | :person    | "merchants"
  queen        | :person    | "queens"
  child        | :person    | "children"
  thief        | :person    | "thieves"
  goat         | :animal    | "goats"
  ox           | :animal    | "oxen"
  donkey       | :animal    | "donkeys"
  dog          | :animal    | "dogs"
  goose        | :animal    | "geese"
  lamb         | :animal    | "lambs"
  pig          | :animal    | "pigs"
  camel        | :animal    | "camels"
  cat          | :animal    | "cats"
  monkey       | :animal    | "monkeys"
  jar          | :good      | "jars"
  loaf         | :good      | "loaves"
  basket       | :good      | "baskets"
  ingot        | :good      | "ingots"
  cloak        | :good      | "cloaks"
  fig          | :good      | "figs"
  lamp         | :good      | "lamps"
  rope         | :good      | "ropes"
  drum         | :good      | "drums"
  knife        | :good      | "knives"
}

pub type Count = one | two | many

pub data Group { noun: Noun, count: Count }

pub table Action | has_recipient: Bool | singular: Str {
  watch          | false               | "watches"
  lead           | false               | "leads"
  chase          | false               | "chases"
  carry          | false               | "carries"
  wash           | false               | "washes"
  hide           | false               | "hides"
  give           | true                | "gives"
  sell           | true                | "sells"
  lend           | true                | "lends"
  show           | true                | "shows"
}

pub data Event { agent: Group, action: Action, object: Group, recipient: Group? = none }
  where (recipient is not none) == action.has_recipient,
    "give, sell, lend and show need a recipient, and no other action has one"

pub Event is Json

// The events all happen at once, so their order means nothing, and nor does a repeat.
pub data Scene { events: List<Event> }

pub fn Scene.is_same_as(self, other: Scene) -> Bool {
  claim result == every event: Event { @events.has(event) == other.events.has(event) }

  @events.all(event => other.events.has(event)) and other.events.all(event => @events.has(event))
}

// A scene as players get it, in English and as data.
pub data SceneView { caption: Text, events: List<Event> }
pub SceneView is Json

pub fn Scene.view(self) -> SceneView {
  claim Scene { events: result.events }.is_same_as(self)

  var events = List<Event>()
  for event in @events { events.push_unique(event) }
  SceneView { caption: events.map(event => event.caption()).join("; "), events }
}

fn Event.caption(self) -> Text {
  verb = if @agent.count is :one { @action.singular } else { @action.name }
  start = "{@agent.caption()} {verb} {@object.caption()}"
  if @recipient is some(group) { "{start} to {group.caption()}" } else { start }
}

fn Group.caption(self) -> Text {
  noun = if @count is :one { @noun.name } else { @noun.plural }
  "{@count.name} {noun}"
}
