import ./helpers { bob, bobby, small_series, tu }
import ./series { NameId }

test "a phrase is found only as whole words" {
  expect mentions("Et toi, tu viens ?", "tu") and mentions("Viens-tu ?", "tu")
  expect not mentions("Une statue, c'est têtu.", "tu") and not mentions("Anything", "")
  expect mentions("Têtu comme tu es", "tu") and mentions("Le frère d'Anton", "Anton")
  expect mentions("Je t’aime", "t'") and not mentions("Y a-t-il quelqu'un ?", "t'")
  expect mentions("あなたは誰？", "あなた")
}

test "capitals in a phrase count, and capitals in the text don't hide one" {
  expect mentions("Tu viens ?", "tu") and mentions("ANTON !", "Anton")
  expect mentions("Kommen Sie?", "Sie") and not mentions("Kommen sie?", "Sie")
}

// French puts a no-break space after a title, and the page shows two spaces as one.
test "it makes no difference how the words of a phrase are spaced" {
  spellings: List<Text> = ["Mme Grey", "Mme\u{a0}Grey", "Mme\u{202f}Grey", "Mme  Grey", "Mme\nGrey"]
  for typed in spellings {
    for phrase in spellings { expect mentions("Oui, {typed}\u{a0}!", phrase) }
    expect not mentions("Oui, MmeGrey !", typed)
  }

  expect mentions("  (\n)", "(\n)")
}

test "a phrase is found where it overlaps a match that's inside a longer word" {
  expect mentions("Lola la la", "la la") and not mentions("Lola la", "la la")
}

test "any text can be searched for any phrase" (text: Text, phrase: Text) {
  expect phrase.is_empty() or mentions("{text} ({phrase})", "({phrase})")
}

test "a subtitle's form is guessed only if it's the one form there, and its longest name wins" {
  series = small_series()
  sir_bobby = Name { id: NameId(90), owner: :person(bob), text: "Sir Bobby" }
  (french, names) = (series.languages[0], series.names + [sir_bobby])
  (plain, mixed) = ("Et toi, Bobby ?", "Tu ou vous, Sir Bobby ?")
  expect form_in(plain, french) == tu and name_in(plain, french.id, names) == bobby
  expect form_in(mixed, french) is none and name_in(mixed, french.id, names) == sir_bobby.id
}

// Each word in lower case, with a capital, and in the ways that its language writes it in capitals.
const cased_words: List<List<Text>> = [
  ["le", "Le", "LE", "LE"],
  ["comte", "Comte", "COMTE", "COMTE"],
  ["félix", "Félix", "FÉLIX", "FELIX"],
  ["émile", "Émile", "ÉMILE", "EMILE"],
  ["strauß", "Strauß", "STRAUSS", "STRAUẞ"],
  ["ipek", "İpek", "İPEK", "İPEK"],
  ["ışık", "Işık", "IŞIK", "IŞIK"],
  ["αντώνης", "Αντώνης", "ΑΝΤΏΝΗΣ", "ΑΝΤΩΝΗΣ"],
]

type WordChoice = Int where 0 <= it <= 7
type Casing = Int where 0 <= it <= 3
data Cased { word: WordChoice, is_proper: Bool, written: Casing }

test "a phrase is found however it's capitalized, unless it has lost all its capitals" (
  first: Cased,
  rest: (Cased?, Cased?),
) {
  parts = [some(first), rest.0, rest.1].filter_map(it => it)
  phrase = parts.map(it => cased_words[it.word][if it.is_proper { 1 } else { 0 }]).join(" ")
  text = "Oui, {parts.map(it => cased_words[it.word][it.written]).join(" ")} !"
  expect mentions(text, phrase)
    == (parts.any(it => it.written > 0) or parts.all(it => not it.is_proper))
  expect mentions_in_any_case(text, phrase)
}

test "a small letter's accent still tells two words apart" {
  expect not mentions_in_any_case("Felix", "Félix") and not mentions_in_any_case("Félix", "Felix")
  expect not mentions("Ça va-t-il à l'été ?", "te") and not mentions("sız", "siz")
}

// A soft hyphen, a word joiner and the marks that set the direction of writing.
const unseen: List<Text> = ["\u{ad}", "\u{2060}", "\u{200e}", "\u{200f}", "\u{202b}"]

test "what a reader can't see neither hides a phrase nor makes one" {
  for mark in unseen {
    for at in 0..=8 {
      marked = "{"Jean-Luc"[..at]}{mark}{"Jean-Luc"[at..]}"
      expect mentions("Oui, {marked} !", "Jean-Luc") and mentions("Oui, Jean-Luc !", marked)
    }

    expect not mentions("Une sta{mark}tu{mark}e", "tu")
  }

  for dash in ["\u{2010}", "\u{2011}"] { expect mentions("Oui, Jean{dash}Luc !", "Jean-Luc") }
  for gap in ["\u{200b}", "\u{200c}", "\u{feff}"] {
    expect mentions("Anton{gap}est là", "Anton") and mentions("Oui, Anton !", "Anton{gap}")
  }
}

test "a word is found in each script that puts no spaces between words" {
  for (text, word) in [
    ("我爱你吗", "你"),
    ("당신은 누구", "당신"),
    ("ฉันรักคุณมาก", "คุณ"),
    ("ຂ້ອຍຮັກເຈົ້າຫຼາຍ", "ເຈົ້າ"),
    ("ខ្ញុំស្រលាញ់អ្នកណាស់", "អ្នក"),
    ("ငါမင်းကိုချစ်တယ်", "မင်း"),
  ] {
    expect mentions(text, word)
  }
}

test "a gap still parts two words in a script that has spaces, and ends a word in any" {
  expect not mentions("해당 신청서", "당신") and not mentions("Jean - Antoine", "Jean-Antoine")
  expect not mentions("Jean Antoine", "Jean-Antoine") and not mentions("Ан тон", "Антон")
  expect mentions("是 Anton 吗", "Anton") and mentions("Jean- Antoine", "Antoine")
}

expect mentions("あな\nたは誰？", "あなた")
