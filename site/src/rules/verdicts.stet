// Judges a logged subtitle against the guide.
import ./address { Exchange, advice, is_revealed }
import ./old_spellings { is_left_behind_spec, logged_wording, used_wording }
import ./series { Address, Form, Line, Series, Wording }
import ./spoilers { is_spoiled_spec, name_let_slip, spoiled_name }
import ./spotting
import ./words

pub table Verdict | label: Str   | is_problem: Bool {
  spoiler         | "Spoiler"    | true
  wrong_form      | "Wrong form" | true
  wrong_name      | "Wrong name" | true
  two_forms       | "Two forms"  | true
  no_scene        | "No scene"   | false
  no_rule         | "No rule"    | false
  deliberate      | "On purpose" | false
  agrees          | "Agrees"     | false
}

pub fn exchange_of(series: Series, line: Line) -> Exchange? {
  claim result?.time == series.time_on_screen(line.episode, line.at)
  claim if result is some(it) {
    (it.language, it.speaker, it.listener) == (line.language, line.speaker, line.listener)
  }

  time = try series.time_on_screen(line.episode, line.at)
  Exchange { language: line.language, time, speaker: line.speaker, listener: line.listener }
}

// What the guide says for a subtitle. One that has no name in it can't get the name wrong, so the
// name is left out, and likewise the form.
pub fn expected(series: Series, line: Line) -> Address {
  claim if exchange_of(series, line) is some(exchange) {
    (line.used.form is none or result.form == advice(series, exchange).form)
      and (line.used.name is none or result.name == advice(series, exchange).name)
  }

  claim line.used.form is not none or result.form is none
  claim line.used.name is not none or result.name is none
  claim exchange_of(series, line) is not none or result == Address {}

  exchange = exchange_of(series, line) else return Address {}
  whole = advice(series, exchange)
  Address {
    form: if line.used.form is none { none } else { whole.form },
    name: if line.used.name is none { none } else { whole.name },
  }
}

pub fn expected_wording(series: Series, line: Line) -> Wording {
  words.wording(series, line.language, expected(series, line))
}

// The text has signs of two of its language's forms, and nobody has picked one.
spec fn is_undecided(series: Series, line: Line) -> Bool {
  line.used.form is none
    and series.language(line.language) is some(language)
    and spotting.has_two_forms(line.text, language)
}

// The forms that a subtitle has signs of, if none has been picked.
pub fn unpicked_forms(series: Series, line: Line) -> List<Form> {
  claim (result.size >= 2) == is_undecided(series, line)

  if line.used.form is not none { return [] }
  spotting.forms_in(line.text, series.language(line.language) else return [])
}

// It takes a form, a name, signs of two forms or a secret for there to be anything to check.
pub fn can_be_logged(series: Series, line: Line) -> Bool {
  claim result
    == (line.used != Address {}
      or is_undecided(series, line)
      or name_let_slip(series, line.language, line.episode, line.text) is not none)

  // A guide lists only what's logged, so its translator would never hear of one that couldn't be.
  claim result or verdict(series, line) != :spoiler

  line.used != Address {}
    or unpicked_forms(series, line).size >= 2
    or name_let_slip(series, line.language, line.episode, line.text) is not none
}

pub fn verdict(series: Series, line: Line) -> Verdict {
  claim never panics
  claim terminates

  // A subtitle passes just when it's in a scene, spoils nothing and uses what the guide says, in
  // the guide's words. Two names that are spelled alike are the same to a viewer.
  claim (result == :agrees)
    == (exchange_of(series, line) is not none
      and spoiled_name(series, line) is none
      and line.used != Address {}
      and not is_undecided(series, line)
      and line.used.form == expected(series, line).form
      and used_wording(series, line).form == expected_wording(series, line).form
      and used_wording(series, line).name?.text == expected_wording(series, line).name?.text)

  // It never passes if its text has the word that it was logged with, and lacks the guide's.
  claim if result == :agrees {
    spec (was, now) = (logged_wording(series, line), expected_wording(series, line))
    not is_left_behind_spec(line.text, was.form, now.form)
      and (was.name?.id != line.used.name or not is_left_behind_spec(line.text, was.name, now.name))
  }

  // One with two forms is to fix until someone picks one, unless it's marked as on purpose. A
  // spoiler, a missing scene or a wrong name comes first.
  claim (result == :two_forms)
    == (is_undecided(series, line)
      and not line.is_deliberate
      and exchange_of(series, line) is not none
      and result is not :spoiler | :wrong_name)

  // Nothing excuses the use of a name before its episode.
  claim every name in series.names {
    if line.used.name == name.id and not is_revealed(series, name, line.episode) {
      result == :spoiler
    }
  }

  // Nor words that give one away, whatever the subtitle uses and whomever it's said to.
  claim name_let_slip(series, line.language, line.episode, line.text) is none or result == :spoiler

  // Nor calling a disguise by its wearer's name before the audience knows. Nothing else is a
  // spoiler, so a page that cried wolf wouldn't pass either.
  claim (result == :spoiler) == any name in series.names { is_spoiled_spec(series, name, line) }

  // A slip is never passed over, unless it's marked as on purpose. One that's marked is no problem.
  claim if result != :spoiler {
    spec (used, wanted) = (used_wording(series, line), expected_wording(series, line))
    spec is_wrong_form = wanted.form is not none and used.form != wanted.form
    spec is_wrong_name = wanted.name is not none and used.name?.text != wanted.name?.text
    (result == :wrong_form) == (is_wrong_form and not line.is_deliberate)
      and (result == :wrong_name)
        == (is_wrong_name and not is_wrong_form and not line.is_deliberate)
      and (result != :deliberate or line.is_deliberate)
  }

  if spoiled_name(series, line) is not none { return :spoiler }
  if exchange_of(series, line) is none { return :no_scene }
  (used, wanted) = (used_wording(series, line), expected_wording(series, line))
  has_name = used.name?.text == wanted.name?.text
  is_mixed = unpicked_forms(series, line).size >= 2

  // One that was logged for two forms or a secret has nothing, once a sign or the secret goes.
  if line.used == Address {} and not is_mixed { return :no_rule }
  if used.form == wanted.form and has_name and not is_mixed { return :agrees }
  if line.is_deliberate { return :deliberate }
  if wanted.form is not none and used.form != wanted.form { return :wrong_form }
  if wanted.name is not none and not has_name { return :wrong_name }
  if is_mixed { :two_forms } else { :no_rule }
}
