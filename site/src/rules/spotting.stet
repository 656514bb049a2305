// Finds forms and names in the words of a subtitle.
import unicode
import ./series { FormId, Language, LanguageId, Name, NameId }

// A phrase in lower case matches any case. One with capitals has to keep them or be shouted, which
// tells "Sie" from "sie" and Rose from a rose.
pub fn mentions(text: Str, phrase: Str) -> Bool {
  (whole, part) = (tidy(text), tidy(phrase))
  has_phrase(whole, part)
    or has_phrase(unicode.lower(whole), part)
    or has_phrase(whole, unicode.upper(part))
}

fn tidy(text: Str) -> Text { unicode.nfc(text).replace("’", "'") }

fn has_phrase(text: Str, phrase: Str) -> Bool {
  if phrase.is_empty() { return false }
  var from = 0
  while text.bytes[from..].find_bytes(phrase) is some(offset) {
    start = from + offset
    if not joins(text[..start], phrase) and not joins(phrase, text[start + phrase.size..]) {
      return true
    }

    from = start + 1
  }

  false
}

// Whether a word runs on from one piece of text into the next.
fn joins(before: Str, after: Str) -> Bool {
  not unicode.split_suffix_where(before, is_spaced_letter).1.is_empty()
    and not unicode.split_prefix_where(after, is_spaced_letter).0.is_empty()
}

// Chinese and Japanese put no spaces between words, and Korean joins particles to them.
fn is_spaced_letter(c: Char) -> Bool { unicode.is_word_char(c) and unicode.char_width(c) < 2 }

// The forms whose word or signs are in the text.
pub fn forms_in(text: Str, language: Language) -> List<FormId> {
  language.forms
    .filter(form => mentions(text, form.word) or form.signs.any(sign => mentions(text, sign)))
    .map(form => form.id)
}

// The longest of these names that's in the text, so that "Miss Clara" isn't taken for "Clara".
pub fn name_in(text: Str, names: [Name], language: LanguageId) -> NameId? {
  found = names.filter(name => mentions(text, name.spelled_in(language)))
  found.max_by(name => name.spelled_in(language).size)?.id
}

test "a phrase is found only as whole words" {
  expect mentions("Et toi, tu viens ?", "tu") and mentions("Viens-tu ?", "tu")
  expect not mentions("Une statue, c'est têtu.", "tu") and not mentions("Anything", "")
  expect mentions("Têtu comme tu es", "tu") and mentions("Le frère d'Anton", "Anton")
  expect mentions("Je t’aime", "t'") and not mentions("Y a-t-il quelqu'un ?", "t'")
  expect mentions("あなたは誰？", "あなた")
}

test "capitals in a phrase count, and capitals in the text don't hide one" {
  expect mentions("Tu viens ?", "tu") and mentions("ANTON !", "Anton")
  expect mentions("Kommen Sie?", "Sie") and not mentions("Kommen sie?", "Sie")
}

test "any text can be searched for any phrase" (text: Text, phrase: Text) {
  expect phrase.is_empty() or mentions("{text} ({phrase})", "({phrase})")
}
