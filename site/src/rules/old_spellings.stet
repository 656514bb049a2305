// Notices a subtitle whose text was left with the old words when a form or a name was respelled
// (rule 10).
import ./series { Address, FormId, Line, NameId, Series, Term, Wording }
import ./spotting
import ./words

// What a subtitle was logged with, in the words that it had then.
pub fn logged_wording(series: Series, line: Line) -> Wording {
  line.used_as else words.wording(series, line.language, line.used)
}

// The form that it was logged with, if the text still has that word in place of today's.
pub fn outdated_form(series: Series, line: Line) -> Term<FormId>? {
  was = try line.used_as?.form
  now = words.wording(series, line.language, Address { form: was.id }).form
  if is_left_behind(line.text, was, now) { was } else { none }
}

pub fn outdated_name(series: Series, line: Line) -> Term<NameId>? {
  was = try line.used_as?.name
  now = words.wording(series, line.language, Address { name: was.id }).name
  if is_left_behind(line.text, was, now) { was } else { none }
}

// The text has the old word, and doesn't have today's in its own right.
fn is_left_behind<Id>(text: Str, before: Term<Id>, now: Term<Id>?) -> Bool {
  today = now else return false
  if before.text == today.text or not spotting.mentions(text, before.text) { return false }
  is_shortened = spotting.mentions(before.text, today.text)
    and not spotting.mentions_in_any_case(today.text, before.text)
  is_shortened or not spotting.mentions(text, today.text)
}

// It also asks that the two are words for the same form or name, which the code sees to elsewhere.
pub spec fn is_left_behind_spec<Id: Equal>(
  text: Str,
  logged: Term<Id>?,
  wanted: Term<Id>?,
) -> Bool {
  logged is some(was)
    and wanted is some(now)
    and was.id == now.id
    and was.text != now.text
    and spotting.mentions(text, was.text)
    and (not spotting.mentions(text, now.text) or is_cut_from(was.text, now.text))
}

// Today's words are only a part of the old ones, so any text that has those seems to have both.
spec fn is_cut_from(was: Str, now: Str) -> Bool {
  spotting.mentions(was, now) and not spotting.mentions_in_any_case(now, was)
}

// What a subtitle uses, in today's words unless its text has been left with the old ones.
pub fn used_wording(series: Series, line: Line) -> Wording {
  spec was = logged_wording(series, line)
  spec now = words.wording(series, line.language, line.used)
  claim result.form
    == if is_left_behind_spec(line.text, was.form, now.form) { was.form } else { now.form }
  claim result.name
    == if is_left_behind_spec(line.text, was.name, now.name) { was.name } else { now.name }

  (form, name) = (outdated_form(series, line), outdated_name(series, line))
  today = words.wording(series, line.language, line.used)
  Wording {
    form: if form?.id == line.used.form { form } else { today.form },
    name: if name?.id == line.used.name { name } else { today.name },
  }
}
