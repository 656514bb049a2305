// Finds forms and names in the words of a subtitle.
import unicode
import ./series { Address, Form, Language, Name }

// A phrase in lower case matches any case. One with capitals has to keep them or be shouted, which
// tells "Sie" from "sie" and Rose from a rose.
pub fn mentions(text: Str, phrase: Str) -> Bool {
  (whole, part) = (tidy(text), tidy(phrase))
  has_phrase(whole, part)
    or has_phrase(unicode.lower(whole), part)
    or has_phrase(whole, unicode.upper(part))
}

fn tidy(text: Str) -> Text { unicode.nfc(text).replace("’", "'") }

fn has_phrase(text: Str, phrase: Str) -> Bool {
  if phrase.is_empty() { return false }
  var from = 0
  while text.bytes[from..].find_bytes(phrase) is some(offset) {
    start = from + offset
    if not joins(text[..start], phrase) and not joins(phrase, text[start + phrase.size..]) {
      return true
    }

    from = start + 1
  }

  false
}

// Whether a word runs on from one piece of text into the next.
fn joins(before: Str, after: Str) -> Bool {
  not unicode.split_suffix_where(before, is_spaced_letter).1.is_empty()
    and not unicode.split_prefix_where(after, is_spaced_letter).0.is_empty()
}

// Chinese and Japanese put no spaces between words, and Korean joins particles to them.
fn is_spaced_letter(c: Char) -> Bool { unicode.is_word_char(c) and unicode.char_width(c) < 2 }

// What a subtitle seems to use, for its translator to confirm. It has no form if there are signs of
// two, and it has the longest name that fits, so that "Miss Clara" isn't taken for "Clara".
pub fn address_in(text: Str, language: Language, names: [Name]) -> Address {
  forms = language.forms.filter(form => has_form(text, form))
  found = names.filter(name => mentions(text, name.spelled_in(language.id)))
  Address {
    form: if forms is [only] { only.id } else { none },
    name: found.max_by(name => name.spelled_in(language.id).size)?.id,
  }
}

pub fn has_form(text: Str, form: Form) -> Bool {
  mentions(text, form.word) or form.signs.any(sign => mentions(text, sign))
}
