// Sentences before they have any sounds: which words one has, in what order, and what it means.
import ./scenes { Action, Count, Event, Group, Kind, Noun, Scene }

// A converse verb tells its action from the other side, so one event can be put in two ways. "The
// goat follows the child" is "the child leads the goat", and "the queen buys a jar from the potter"
// is "the potter sells a jar to the queen".
pub table Verb | action: Action | is_converse: Bool {
  watch        | :watch         | false
  lead         | :lead          | false
  follow       | :lead          | true
  chase        | :chase         | false
  flee         | :chase         | true
  carry        | :carry         | false
  wash         | :wash          | false
  hide         | :hide          | false
  give         | :give          | false
  receive      | :give          | true
  sell         | :sell          | false
  buy          | :sell          | true
  lend         | :lend          | false
  borrow       | :lend          | true
  show         | :show          | false
}

pub type Role = subject | object | to | from

// One way to put an event.
pub data Sentence { verb: Verb, event: Event } where verb.action == event.action

pub fn scene_of(sentences: [Sentence]) -> Scene {
  Scene { events: sentences.map(sentence => sentence.event) }
}

// A verb agrees in number with its subject.
pub type Word = noun(Group, Role) | verb(Verb, Count)

// A stem or an ending. People, animals and goods each have their own endings for number.
pub type Morpheme = noun(Noun) | verb(Verb) | number(Kind, Count) | role(Role) | agreement(Count)

pub fn all_endings() -> List<Morpheme> {
  Role.all.map(role => Morpheme.role(role))
    + Kind.all.flat_map(kind => Count.all.map(count => Morpheme.number(kind, count)))
    + Count.all.map(count => Morpheme.agreement(count))
}

fn Word.stem(self) -> Morpheme {
  match self {
    :noun(group, _) => :noun(group.noun)
    :verb(verb, _) => :verb(verb)
  }
}

// The letters stand for subject, verb and object.
pub type WordOrder = svo | sov | vso | vos | ovs | osv

// Where the noun that's marked "to" or "from" goes.
pub type PartnerPlace = before_object | after_object

pub type EndingOrder = number_then_role | role_then_number

pub data Grammar { word_order: WordOrder, partner: PartnerPlace, endings: EndingOrder }

// The word's stem and endings, in the order that they're written.
pub fn Grammar.morphemes(self, word: Word) -> List<Morpheme> {
  match word {
    :noun(group, role) => {
      number = Morpheme.number(group.noun.kind, group.count)
      match @endings {
        :number_then_role => [word.stem(), number, :role(role)]
        :role_then_number => [word.stem(), :role(role), number]
      }
    }
    :verb(_, count) => [word.stem(), :agreement(count)]
  }
}

// A sentence's groups by their places in it, which for a converse verb aren't those in its event.
data Cast { subject: Group, object: Group, partner: Group? = none }

fn Sentence.cast(self) -> Cast {
  Event { agent, object, recipient, .. } = @event
  Cast { subject: agent, object, partner: recipient }.turned_for(@verb)
}

// Swaps the subject with the other side if the verb is a converse. Doing it twice undoes it.
fn Cast.turned_for(self, verb: Verb) -> Cast {
  if not verb.is_converse { return self }
  match @partner {
    some(partner) => Cast { subject: partner, object: @object, partner: @subject }
    none => Cast { subject: @object, object: @subject }
  }
}

fn Verb.partner_role(self) -> Role {
  if @is_converse { :from } else { :to }
}

// This defines what's grammatical: a list of words is, if some sentence gives it.
pub fn Grammar.words(self, sentence: Sentence) -> List<Word> {
  cast = sentence.cast()
  subject: List<Word> = [:noun(cast.subject, :subject)]
  verb: List<Word> = [:verb(sentence.verb, cast.subject.count)]
  objects = @objects(cast, sentence.verb.partner_role())
  match @word_order {
    :svo => subject + verb + objects
    :sov => subject + objects + verb
    :vso => verb + subject + objects
    :vos => verb + objects + subject
    :ovs => objects + verb + subject
    :osv => objects + subject + verb
  }
}

// All the stems and endings that the sentence is written with.
pub fn Grammar.morphemes_in(self, sentence: Sentence) -> List<Morpheme> {
  claim every word in @words(sentence) {
    every morpheme in @morphemes(word) { result.has(morpheme) }
  }

  claim every morpheme in result {
    any word in @words(sentence) { @morphemes(word).has(morpheme) }
  }

  @words(sentence).flat_map(word => @morphemes(word))
}

fn Grammar.objects(self, cast: Cast, partner_role: Role) -> List<Word> {
  object = Word.noun(cast.object, :object)
  partner = Word.noun(cast.partner else return [object], partner_role)
  match @partner {
    :before_object => [partner, object]
    :after_object => [object, partner]
  }
}

// Returns none unless the words are a grammatical sentence.
pub fn Grammar.parse(self, words: [Word]) -> Sentence? {
  claim if result is some(sentence) { @words(sentence) == words }

  sentence = try read_endings(words)
  if @words(sentence) == words { sentence } else { none }
}

pub proof fn every_sentence_parses(grammar: Grammar, sentence: Sentence) {
  claim grammar.parse(grammar.words(sentence)) == sentence
}

// The only sentence that the words could be, going by their endings alone.
fn read_endings(words: [Word]) -> Sentence? {
  verb = try first_verb(words)
  cast = Cast {
    subject: try first_group(words, :subject),
    object: try first_group(words, :object),
    partner: first_group(words, verb.partner_role()),
  }

  if (cast.partner is not none) != verb.action.has_recipient { return none }
  Cast { subject, object, partner } = cast.turned_for(verb)
  Sentence {
    verb,
    event: Event { agent: subject, action: verb.action, object, recipient: partner },
  }
}

fn first_verb(words: [Word]) -> Verb? {
  for word in words {
    if word is :verb(verb, _) { return verb }
  }

  none
}

fn first_group(words: [Word], wanted: Role) -> Group? {
  for word in words {
    if word is :noun(group, role) and role == wanted { return group }
  }

  none
}
