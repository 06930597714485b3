import ./grammar { Grammar, Morpheme, Verb }
import ./language { Draft, Language }
import ./scenes { Noun }

// A language that a reader of the tests knows already: English stems, with made-up endings.
pub fn plain_draft() -> Draft {
  var sounds = Map<Morpheme, Text>()
  for noun in Noun.all {
    sounds[:noun(noun)] = noun.name
    sounds[:number(noun.kind, :two)] = "du"
    sounds[:number(noun.kind, :many)] = "s"
  }

  for verb in Verb.all { sounds[:verb(verb)] = verb.name }
  sounds[:agreement(:two)] = "ed"
  sounds[:agreement(:many)] = "en"
  sounds[:role(:object)] = "um"
  sounds[:role(:to)] = "to"
  sounds[:role(:from)] = "fro"
  Draft {
    grammar: Grammar { word_order: :svo, partner: :after_object, endings: :number_then_role },
    sounds,
  }
}

pub fn plain_language() -> Language { Language.of(plain_draft()) else panic("it isn't ambiguous") }
