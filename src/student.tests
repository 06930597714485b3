// A player who writes the language from the published solution alone. It shares no code or types
// with the server, so a mistake there isn't repeated here.
import json { Json }

pub data Group { noun: Text, count: Text }
pub data Event { agent: Group, action: Text, object: Group, recipient: Group? }
pub data Scene is Json { events: List<Event> }

pub data Rules { word_order: Text, partner: Text, endings: Text }

pub data Student is Json {
  grammar: Rules,
  nouns: Map<Text, Text>,
  verbs: Map<Text, Text>,
  endings: Map<Text, Text>,
}

// Each sentence that tells the event, without its full stop.
pub fn Student.ways_to_say(self, event: Event) -> List<Text> {
  Event { agent, action, object, recipient } = event
  plain = @sentence(agent, action, object, recipient, "to")
  converse = converse_of(action) else return [plain]
  turned = match recipient {
    some(group) => @sentence(group, converse, object, agent, "from")
    none => @sentence(object, converse, agent, none, "from")
  }

  [plain, turned]
}

// Each event that some way of filling the sentence's gaps would tell, however silly.
pub fn Student.meanings_of(self, worn: Str, separator: Str) -> List<Event> {
  var events = List<Event>()
  (subjects, objects) = (@groups_in(worn, "subject"), @groups_in(worn, "object"))
  (takers, givers) = (@groups_in(worn, "to"), @groups_in(worn, "from"))
  for action in "watch lead chase carry wash hide give sell lend show".words() {
    verbs = [copy action, converse_of(action) else action]
    if not verbs.any(verb => fits_somewhere(worn, @verbs[verb])) { continue }
    for subject in subjects {
      for object in objects {
        if action is "give" | "sell" | "lend" | "show" {
          for recipient in takers {
            events.push_unique(Event { agent: subject, action, object, recipient })
          }

          for agent in givers {
            events.push_unique(Event { agent, action, object, recipient: subject })
          }
        } else {
          events.push_unique(Event { agent: subject, action, object, recipient: none })
          events.push_unique(Event { agent: object, action, object: subject, recipient: none })
        }
      }
    }
  }

  events.filter(event => @ways_to_say(event).any(text => fits(worn, text.replace(" ", separator))))
}

fn Student.groups_in(self, worn: Str, role: Str) -> List<Group> {
  groups =
    @nouns.keys().flat_map(noun => "one two many".words().map(count => Group { noun, count }))
  groups.filter(group => fits_somewhere(worn, @noun(group, role)))
}

fn fits_somewhere(worn: Str, word: Str) -> Bool {
  any at in 0..=worn.size - word.size { fits(worn[at..at + word.size], word) }
}

pub fn fits(worn: Str, text: Str) -> Bool {
  worn.size == text.size
    and every at, byte in text.bytes { worn[at] == byte or (worn[at] == '?' and byte != ' ') }
}

fn converse_of(action: Str) -> Text? {
  match action {
    "lead" => "follow"
    "chase" => "flee"
    "give" => "receive"
    "sell" => "buy"
    "lend" => "borrow"
    else => none
  }
}

fn Student.sentence(
  self,
  subject: Group,
  verb: Str,
  object: Group,
  partner: Group?,
  partner_role: Str,
) -> Text {
  var objects: List<Text> = [@noun(object, "object")]
  if partner is some(group) {
    objects.insert(
      if @grammar.partner == "before_object" { 0 } else { 1 },
      @noun(group, partner_role),
    )
  }

  parts = @grammar.word_order.bytes.map(letter => match letter {
    's' => @noun(subject, "subject")
    'v' => @verbs[verb] + @endings["verb, {subject.count}"]
    else => objects.join(" ")
  })

  parts.join(" ")
}

fn Student.noun(self, group: Group, role: Str) -> Text {
  number = @endings["{kind_of(group.noun)}, {group.count}"]
  if @grammar.endings == "number_then_role" {
    @nouns[group.noun] + number + @endings[role]
  } else {
    @nouns[group.noun] + @endings[role] + number
  }
}

fn kind_of(noun: Str) -> Str {
  if "farmer scribe priest weaver potter soldier merchant queen child thief".words().has(noun) {
    return "person"
  }

  is_animal = "goat ox donkey dog goose lamb pig camel cat monkey".words().has(noun)
  if is_animal { "animal" } else { "good" }
}
