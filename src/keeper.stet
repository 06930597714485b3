// The storehouse keeper, who reads a request and arranges his yard as it says.
import ./grammar { Sentence, scene_of }
import ./language { Language }
import ./scenes { Scene }

// Why the keeper gave up on a request. Sentences are numbered from 1. If there's no unknown word,
// he knew all of that sentence's words, but they weren't grammatical together.
pub data Confusion { sentence: Int, unknown_word: Text? = none }

pub type Outcome = as_requested(Scene) | other_scene(Scene) | not_understood(Confusion)

// The yard starts empty, and each sentence adds its event, however silly. The keeper does nothing
// unless he understands the whole request.
pub fn carry_out(language: Language, request: Str, goal: Scene) -> Outcome {
  claim every sentences: List<Sentence> {
    if says(language, request, sentences) {
      scene = scene_of(sentences)
      result == if scene.is_same_as(goal) { :as_requested(scene) } else { :other_scene(scene) }
    }
  }

  claim result is :not_understood(_)
    or any sentences: List<Sentence> { says(language, request, sentences) }

  lowered = with_plain_spaces(request).lower_ascii()
  texts = lowered.split('.').filter(text => text.words().count() > 0)
  prove texts == sentence_texts(request)
  var sentences = List<Sentence>()
  for at, text in texts {
    invariant sentences.size == at
    invariant every i in 0..at { language.spells(texts[i], sentences[i]) }
    invariant every meant: List<Sentence> {
      if says(language, request, meant) { sentences == meant[..at] }
    }

    match language.read_sentence(text) {
      :sentence(sentence) => sentences.push(sentence)
      :unknown_word(word) =>
        return :not_understood(Confusion { sentence: at + 1, unknown_word: word })
      :ungrammatical => return :not_understood(Confusion { sentence: at + 1 })
    }
  }

  scene = scene_of(sentences)
  if scene.is_same_as(goal) { :as_requested(scene) } else { :other_scene(scene) }
}

// Whether the request is these sentences, with full stops between them, in any mix of capitals
// and with any spacing.
pub spec fn says(language: Language, request: Str, sentences: [Sentence]) -> Bool {
  texts = sentence_texts(request)
  texts.size == sentences.size and every i, text in texts { language.spells(text, sentences[i]) }
}

spec fn sentence_texts(request: Str) -> [[u8]] {
  with_plain_spaces(request).lower_ascii().parts('.').filter(text => text.word_list().size > 0)
}

// Pasted text may have spaces that `words` doesn't split at, such as no-break ones.
fn with_plain_spaces(text: Str) -> Text {
  claim result.char_list() == text.char_list().map(c => if c.is_space() { ' ' } else { c })
  claim if text.bytes.all(byte => byte is ' '..='~') { result == text }

  var plain = ""
  for c in text.chars {
    invariant plain.size + _rest.size <= text.size

    plain.push_char(if c.is_space() { ' ' } else { c })
  }

  plain
}

pub data Inscription { text: Text, scene: Scene }

pub fn inscribe(language: Language, sentence: Sentence) -> Inscription {
  claim says(language, result.text, [sentence]) and result.scene == scene_of([sentence])

  words = language.write(sentence)
  text = words + "."
  prove text.lower_ascii() == text
  proof parts_join(words, '.', "")
  prove text.parts('.') == [words, ""]
  prove sentence_texts(text) == [words]
  Inscription { text, scene: scene_of([sentence]) }
}

pub proof fn an_inscription_parses_back(language: Language, sentence: Sentence) {
  claim if inscribe(language, sentence) returns inscription {
    carry_out(language, inscription.text, inscription.scene) == :as_requested(inscription.scene)
  }
}
