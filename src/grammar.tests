const potter = Group { noun: :potter, count: :one }
const jars = Group { noun: :jar, count: :many }
const queens = Group { noun: :queen, count: :two }
const sale = Event { agent: potter, action: :sell, object: jars, recipient: queens }
const english = Grammar { word_order: :svo, partner: :after_object, endings: :number_then_role }

test "a verb and its converse tell the same event" {
  selling: List<Word> = [
    :noun(potter, :subject),
    :verb(:sell, :one),
    :noun(jars, :object),
    :noun(queens, :to),
  ]
  buying: List<Word> = [
    :noun(queens, :subject),
    :verb(:buy, :two),
    :noun(jars, :object),
    :noun(potter, :from),
  ]
  expect english.parse(selling)?.event == sale
  expect english.parse(buying)?.event == sale

  following: List<Word> = [:noun(potter, :subject), :verb(:follow, :one), :noun(queens, :object)]
  expect english.parse(following)?.event == Event { agent: queens, action: :lead, object: potter }
}

test "words come in the order that the grammar names" {
  grammar = Grammar { ..english, word_order: each(WordOrder.all), partner: each(PartnerPlace.all) }
  letters = grammar.words(Sentence { verb: :sell, event: sale }).map(word => match word {
    :noun(_, role) => "{role.name.first_bytes(1)}"
    :verb(_, _) => "v"
  })

  objects = if grammar.partner is :before_object { "to" } else { "ot" }
  expect letters.join("") == grammar.word_order.name.replace("o", objects)
}

test "a wrong order, ending or count of words isn't a sentence" {
  subject = Word.noun(potter, :subject)
  object = Word.noun(jars, :object)
  washes = Word.verb(:wash, :one)
  sells = Word.verb(:sell, :one)
  expect english.parse([subject, washes, object]) is not none
  expect english.parse([]) is none
  expect english.parse([subject, washes]) is none
  expect english.parse([object, washes, subject]) is none
  expect english.parse([subject, :verb(:wash, :many), object]) is none
  expect english.parse([subject, washes, object, object]) is none
  expect english.parse([subject, washes, object, :noun(queens, :to)]) is none
  expect english.parse([subject, sells, object]) is none
  expect english.parse([subject, sells, object, :noun(queens, :from)]) is none
}
