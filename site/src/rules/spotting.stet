// Finds forms and names in the words of a subtitle.
import unicode
import ./series { Address, Form, Language, Name }

// A phrase in lower case matches any case. One with capitals has to keep them or be shouted, which
// tells "Sie" from "sie" and Rose from a rose.
pub fn mentions(text: Str, phrase: Str) -> Bool {
  // The claims about spoilers and old spellings call this, so they'd say nothing where it didn't
  // return.
  claim never panics
  claim terminates

  // A text in which anything is found is found in itself, so a name names its own owner.
  claim if result { not tidy(text).is_empty() }
  claim if text == phrase and not tidy(text).is_empty() { result }

  (whole, part) = (tidy(text), tidy(phrase))
  has_phrase(whole, part)
    or has_phrase(unicode.lower(whole), part)
    or has_phrase(whole, unicode.upper(part))
}

// This is for keeping secrets, where it's better to take a rose for Rose than to miss "the
// Countess" for "The Countess".
pub fn mentions_in_any_case(text: Str, phrase: Str) -> Bool {
  mentions(text, phrase) or mentions(text, unicode.lower(phrase))
}

// A file's subtitles are read with plain spaces, whichever kind a name was typed with. Most texts
// have no others, and taking each one apart would double the time that a long file takes.
fn tidy(text: Str) -> Text {
  plain = unicode.nfc(text).replace("’", "'")
  is_oddly_spaced = plain.contains("  ") or plain.chars.any(c => is_odd_space(c))
  if is_oddly_spaced { unicode.words(plain).join(" ") } else { plain }
}

// `unicode.words` splits at a byte order mark too.
fn is_odd_space(c: Char) -> Bool { (c.is_space() and c != ' ') or c == '\u{feff}' }

// The phrase is at this byte of the text, and isn't part of a longer word there.
spec fn stands_at(text: Str, phrase: Str, start: Int) -> Bool {
  appears_at(text, phrase, start)
    and text.is_boundary(start)
    and text.is_boundary(start + phrase.size)
    and not joins(text[..start], phrase)
    and not joins(phrase, text[start + phrase.size..])
}

fn has_phrase(text: Str, phrase: Str) -> Bool {
  // No place is passed over, even one that overlaps a match inside a longer word.
  claim result == (not phrase.is_empty() and any at in 0..text.size { stands_at(text, phrase, at) })
  claim if text == phrase and not text.is_empty() { result }

  if phrase.is_empty() { return false }
  var from = 0
  while text.bytes[from..].find_bytes(phrase) is some(offset) {
    invariant 0 <= from <= text.size and every at in 0..from { not stands_at(text, phrase, at) }

    start = from + offset
    proof utf8_match(text, phrase, start)
    if not joins(text[..start], phrase) and not joins(phrase, text[start + phrase.size..]) {
      return true
    }

    from = start + 1
  }

  false
}

// Whether a word runs on from one piece of text into the next.
fn joins(before: Str, after: Str) -> Bool {
  not unicode.split_suffix_where(before, is_spaced_letter).1.is_empty()
    and not unicode.split_prefix_where(after, is_spaced_letter).0.is_empty()
}

// Chinese and Japanese put no spaces between words, and Korean joins particles to them.
fn is_spaced_letter(c: Char) -> Bool { unicode.is_word_char(c) and unicode.char_width(c) < 2 }

// What a subtitle seems to use, for its translator to confirm. It has no form if there are signs of
// two, and it has the longest name that fits, so that "Miss Clara" isn't taken for "Clara".
pub fn address_in(text: Str, language: Language, names: [Name]) -> Address {
  forms = language.forms.filter(form => has_form(text, form))
  found = names.filter(name => mentions(text, name.spelled_in(language.id)))
  Address {
    form: if forms is [only] { only.id } else { none },
    name: found.max_by(name => name.spelled_in(language.id).size)?.id,
  }
}

pub fn has_form(text: Str, form: Form) -> Bool {
  mentions(text, form.word) or form.signs.any(sign => mentions(text, sign))
}
