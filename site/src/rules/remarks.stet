// The sentence that gives the reason for a subtitle's verdict.
import ./address { is_revealed }
import ./series { Address, EpisodeId, LanguageId, Line, Name, Series }
import ./spoilers { Reading, is_spoiled, reading_of }
import ./verdicts { expected, unpicked_forms, verdict }
import ./words

// A guide leaves off what's meant for the editor.
pub fn remark(series: Series, line: Line, is_for_guide: Bool = false) -> Text {
  wanted = words.address(series, line.language, expected(series, line))
  match verdict(series, line) {
    :spoiler => spoiler_remark(series, line)
    :two_forms if is_for_guide => signs_remark(series, line)
    :two_forms => "{signs_remark(series, line)} Pick its form, or mark it as on purpose."
    :deliberate if verdict(series, Line { ..line, is_deliberate: false }) == :two_forms =>
      signs_remark(series, line)
    :wrong_form | :wrong_name | :deliberate => "The guide says {wanted}."
    :no_scene => "No scene has started by this point of the episode."
    :no_rule if line.used == Address {} => "It's logged with no form and no name."
    :no_rule => "The guide has nothing to say about the {unguided_part(series, line)}."
    :agrees => "That's what the guide says."
  }
}

fn signs_remark(series: Series, line: Line) -> Text {
  "It has signs of {words.listed(unpicked_forms(series, line).map(form => form.word))}."
}

fn spoiler_remark(series: Series, line: Line) -> Text {
  reading = reading_of(series, line)
  spoiled = series.names.filter(name => is_spoiled(reading, name, line))
  secrets = spoiled.filter(name => not is_revealed(series, name, line.episode))
  var unknown = List<Text>()
  if not secrets.is_empty() { unknown.push(the_names(reading, secrets)) }
  if spoiled != secrets { unknown.push("who {words.person(series, line.listener)} is") }
  "The audience doesn't know {unknown.join(" or ")} yet."
}

// The same sentence, for words that give a secret away before anyone has said who speaks them.
pub fn secret_remark(series: Series, language: LanguageId, episode: EpisodeId, text: Str) -> Text {
  reading = Reading { series, language, episode, text }
  secrets = series.names.filter(name => reading.lets_slip(name))
  "The audience doesn't know {the_names(reading, secrets)} yet."
}

// As in "the names Anton and mon fils". It spells each as the text does.
fn the_names(reading: Reading, secrets: [Name]) -> Text {
  var spellings = List<Text>()
  for secret in secrets {
    own = secret.spelled_in(reading.language)
    is_as_heard =
      not reading.lets_slip_as(secret, own) and reading.lets_slip_as(secret, secret.text)
    spellings.push_unique(if is_as_heard { secret.text } else { own })
  }

  "the {if spellings.size == 1 { "name" } else { "names" }} {words.listed(spellings)}"
}

fn unguided_part(series: Series, line: Line) -> Str {
  if line.used.form != expected(series, line).form { "form" } else { "name" }
}
