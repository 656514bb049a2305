// Finds forms and names in the words of a subtitle.
import unicode
import ./series { Form, FormId, Language, LanguageId, Name, NameId }

// A phrase in lower case matches any case. One with capitals has to keep at least one, on any of
// its letters, which tells "Sie" from "sie" and Rose from a rose.
pub fn mentions(text: Str, phrase: Str) -> Bool {
  // The claims about spoilers and old spellings call this, so they'd say nothing where it didn't
  // return.
  claim never panics
  claim terminates

  // A text that's just the phrase is found, unless it has nothing that a reader can see.
  claim if result { not tidy(text).is_empty() }
  claim if text == phrase and not tidy(text).is_empty() { result }

  part = tidy(phrase)
  has_phrase(tidy(text), part, needs_a_capital: part.any(unicode.is_upper))
}

// This is for keeping secrets, where it's better to take a rose for Rose than to miss her.
pub fn mentions_in_any_case(text: Str, phrase: Str) -> Bool {
  claim never panics
  claim terminates

  // A text in which anything is found is found in itself, so a name names its own owner.
  claim if result { not tidy(text).is_empty() }
  claim if text == phrase and not tidy(text).is_empty() { result }

  has_phrase(tidy(text), tidy(phrase))
}

// Whether two phrases are the same words, so that one of them is found as the whole of the other.
pub fn are_alike(one: Str, other: Str) -> Bool {
  (ours, theirs) = (tidy(one), tidy(other))
  ours.size == theirs.size and (has_phrase(ours, theirs) or has_phrase(theirs, ours))
}

// A run of the letters that a reader sees in a text, from `start` up to `end`.
pub data Place { start: Int, end: Int }

pub fn Place.holds(self, other: Place) -> Bool { @start <= other.start and other.end <= @end }

// Each place where `mentions` finds the phrase.
pub fn places(text: Str, phrase: Str) -> List<Place> {
  claim never panics
  claim terminates
  claim result.is_empty() == not mentions(text, phrase)

  part = tidy(phrase)
  places_of(tidy(text), part, part.any(unicode.is_upper))
}

// The letters that a reader sees, with one space at each gap that counts. In capitals, ß is SS.
fn tidy(text: Str) -> List<Char> {
  var letters = List<Char>(), is_after_a_gap = false
  for c in unicode.nfc(text).chars {
    if c.is_space() or c is '\u{200b}' | '\u{200c}' | '\u{feff}' {
      is_after_a_gap = true
      continue
    }

    if unicode.is_default_ignorable(c) { continue }
    if is_after_a_gap and letters.last() is some(last) and not can_wrap_between(last, c) {
      letters.push(' ')
    }

    is_after_a_gap = false
    match c {
      '’' => letters.push('\'')
      '\u{2010}' | '\u{2011}' => letters.push('-')
      'ß' | 'ẞ' => letters.extend(['s', 's'])
      else => letters.push(c)
    }
  }

  letters
}

// A line may end here though there's no space, so a gap here counts for nothing. Chinese joins the
// parts of a foreign name with a dot, and Tibetan its syllables, as other scripts do with a hyphen.
fn can_wrap_between(before: Char, after: Char) -> Bool {
  has_no_spaces(before)
    or has_no_spaces(after)
    or unicode.category(before) == :dash_punctuation
    or before is '·' | '\u{f0b}'
}

// The phrase starts here in the text, and isn't part of a longer word there.
spec fn is_at_spec(text: [Char], phrase: [Char], start: Int, needs_a_capital: Bool) -> Bool {
  require 0 <= start <= text.size - phrase.size

  end = start + phrase.size
  (every at, letter in phrase { is_same_letter(text[start + at], letter) })
    and not joins(text[..start], phrase)
    and not joins(phrase, text[end..])
    and (not needs_a_capital or text[start..end].any(unicode.is_upper))
}

fn has_phrase(text: [Char], phrase: [Char], needs_a_capital: Bool = false) -> Bool {
  // No place is passed over, even one that overlaps a match inside a longer word.
  claim result
    == (not phrase.is_empty()
      and any at in 0..=text.size - phrase.size { is_at_spec(text, phrase, at, needs_a_capital) })
  claim if text == phrase and not text.is_empty() {
    result or (needs_a_capital and not phrase.any(unicode.is_upper))
  }

  if phrase.is_empty() { return false }
  for start in 0..=text.size - phrase.size {
    if is_at(text, phrase, start, needs_a_capital) { return true }
  }

  false
}

fn places_of(text: [Char], phrase: [Char], needs_a_capital: Bool) -> List<Place> {
  claim every start in 0..=text.size - phrase.size {
    result.has(Place { start, end: start + phrase.size })
      == (not phrase.is_empty() and is_at_spec(text, phrase, start, needs_a_capital))
  }

  claim every place in result {
    0 <= place.start < place.end <= text.size and place.end == place.start + phrase.size
  }

  claim result.is_empty() == not has_phrase(text, phrase, needs_a_capital: needs_a_capital)

  var found = List<Place>()
  if phrase.is_empty() { return found }
  for start in 0..=text.size - phrase.size {
    invariant every place in found {
      0 <= place.start < start and place.end == place.start + phrase.size
    }

    invariant every done in 0..start {
      found.has(Place { start: done, end: done + phrase.size })
        == is_at_spec(text, phrase, done, needs_a_capital)
    }

    if is_at(text, phrase, start, needs_a_capital) {
      found.push(Place { start, end: start + phrase.size })
    }
  }

  // The first place, if there is one, shows that `has_phrase` holds.
  prove found.is_empty() or is_at_spec(text, phrase, found[0].start, needs_a_capital)
  found
}

fn is_at(text: [Char], phrase: [Char], start: Int, needs_a_capital: Bool) -> Bool {
  proved require 0 <= start <= text.size - phrase.size
  claim result == is_at_spec(text, phrase, start, needs_a_capital)

  end = start + phrase.size
  is_spelled_at(text, phrase, start)
    and not joins(text[..start], phrase)
    and not joins(phrase, text[end..])
    and (not needs_a_capital or text[start..end].any(unicode.is_upper))
}

fn is_spelled_at(text: [Char], phrase: [Char], start: Int) -> Bool {
  proved require 0 <= start <= text.size - phrase.size
  claim result == every at, letter in phrase { is_same_letter(text[start + at], letter) }

  for at, letter in phrase {
    if not is_same_letter(text[start + at], letter) { return false }
  }

  true
}

// French and Greek may leave the accent off a capital, and Turkish pairs i with İ and ı with I.
fn is_same_letter(written: Char, wanted: Char) -> Bool {
  small = unicode.fold_char(written)
  small == unicode.fold_char(wanted)
    or (written, wanted) is ('İ', 'i') | ('i', 'İ') | ('I', 'ı') | ('ı', 'I')
    or (unicode.is_upper(written) and small == unicode.fold_char(without_accent(wanted)))
}

fn without_accent(letter: Char) -> Char {
  for c in unicode.nfd("{letter}").chars { return c }
  letter
}

// Whether a word runs on from one piece of text into the next.
fn joins(before: [Char], after: [Char]) -> Bool {
  before.last() is some(last)
    and is_spaced_letter(last)
    and after.first() is some(first)
    and is_spaced_letter(first)
}

// Korean's wide letters don't count. It has spaces, but joins particles to its words.
fn is_spaced_letter(c: Char) -> Bool {
  unicode.is_word_char(c) and unicode.char_width(c) < 2 and not has_no_spaces(c)
}

// Chinese, Japanese, Thai and its neighbors put no spaces between words. The first two have wide
// letters, apart from the half-width katakana.
fn has_no_spaces(c: Char) -> Bool {
  match unicode.script(c) {
    :thai | :lao | :khmer | :myanmar => true
    :hangul => false
    else => unicode.char_width(c) == 2 or c is '\u{ff65}'..='\u{ff9f}'
  }
}

pub spec fn has_two_forms(text: Str, language: Language) -> Bool {
  language.forms.count(form => has_form(text, form)) >= 2
}

// The form that a text seems to use, for its translator to confirm. There's none if it has signs of
// two.
pub fn form_in(text: Str, language: Language) -> FormId? {
  claim not has_two_forms(text, language) or result is none

  if forms_in(text, language) is [only] { only.id } else { none }
}

// The longest of these names that a text has, so that "Miss Clara" isn't taken for "Clara". Of
// those that are as long, it's the first.
pub fn name_in(text: Str, language: LanguageId, names: [Name]) -> NameId? {
  found = names.filter(name => mentions(text, name.spelled_in(language)))
  found.max_by(name => name.spelled_in(language).size)?.id
}

pub fn forms_in(text: Str, language: Language) -> List<Form> {
  claim (result.size >= 2) == has_two_forms(text, language)

  language.forms.filter(form => has_form(text, form))
}

pub fn has_form(text: Str, form: Form) -> Bool {
  mentions(text, form.word) or form.signs.any(sign => mentions(text, sign))
}
