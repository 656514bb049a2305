import ./helpers {
  add_rule, ann, bob, bobby, brother, cat, crew, exchange_at, german, monk, prince, since,
  small_series, tu, vous,
}
import ./series { FormId }

// The form at each of the five times, in the order of the story.
fn forms(series: Series, speaker: PersonId, listener: PersonId) -> List<FormId?> {
  List.filled_by(5, time => advice(series, exchange_at(time, speaker, listener)).form)
}

fn names(series: Series, speaker: PersonId, listener: PersonId) -> List<NameId?> {
  List.filled_by(5, time => advice(series, exchange_at(time, speaker, listener)).name)
}

test "a switch is one speaker's, in one language, and follows the story and not the airing" {
  var series = small_series()
  add_rule(edit series, :anyone, :anyone, :start, form: vous)
  add_rule(edit series, :person(ann), :person(bob), since(2), form: tu)
  expect forms(series, ann, bob) == [vous, vous, tu, tu, tu]
  expect forms(series, bob, ann) == [vous, vous, vous, vous, vous]
  expect advice(series, Exchange { ..exchange_at(3, ann, bob), language: german }) == Address {}
}

test "the latest turning point in the story wins, in whatever order they were recorded" {
  var series = small_series()
  add_rule(edit series, :person(ann), :person(bob), since(3), form: vous)
  add_rule(edit series, :person(ann), :person(bob), since(1), form: tu)
  expect forms(series, ann, bob) == [none, tu, tu, vous, vous]
}

test "a rule for two people beats a later rule for their groups" {
  var series = small_series()
  add_rule(edit series, :person(ann), :person(bob), :start, form: vous)
  add_rule(edit series, :group(crew), :group(crew), since(1), form: tu)
  add_rule(edit series, :person(ann), :group(crew), since(2), form: tu)
  expect forms(series, ann, bob) == [vous, vous, vous, vous, vous]
  expect forms(series, bob, ann) == [none, tu, tu, tu, tu]
}

test "a rule that names one person beats a rule for two groups" {
  var series = small_series()
  add_rule(edit series, :anyone, :person(bob), :start, form: vous)
  add_rule(edit series, :group(crew), :group(crew), since(1), form: tu)
  expect forms(series, ann, bob) == [vous, vous, vous, vous, vous]
}

test "a group's rule holds only while someone belongs" {
  var series = small_series()
  add_rule(edit series, :group(crew), :group(crew), :start, form: tu)
  expect forms(series, cat, ann) == [none, none, tu, tu, none]
  expect forms(series, ann, cat) == [none, none, tu, tu, none]
}

test "a change of name leaves the form alone" {
  var series = small_series()
  add_rule(edit series, :group(crew), :group(crew), :start, form: tu)
  add_rule(edit series, :person(ann), :person(bob), since(1), name: bobby)
  expect advice(series, exchange_at(1, ann, bob)) == Address { form: tu, name: bobby }
}

test "a secret name waits for its episode, whenever the scene is set" {
  var series = small_series()
  add_rule(edit series, :anyone, :person(bob), :start, name: bobby)
  add_rule(edit series, :person(ann), :person(bob), :start, name: prince)
  expect names(series, ann, bob) == [prince, bobby, prince, prince, bobby]

  series.names[1].revealed = :not_yet
  expect names(series, ann, bob) == [bobby, bobby, bobby, bobby, bobby]
}

test "a disguise holds both ways, until the other person sees through it" {
  var series = small_series()
  add_rule(edit series, :anyone, :anyone, :start, form: vous)
  add_rule(edit series, :group(crew), :group(crew), :start, form: tu)
  add_rule(edit series, :anyone, :person(bob), :start, name: bobby)
  add_rule(edit series, :anyone, :person(monk), :start, name: brother)
  expect forms(series, ann, monk) == [vous, vous, tu, tu, tu]
  expect forms(series, monk, ann) == [vous, vous, tu, tu, tu]
  expect names(series, ann, monk) == [brother, brother, bobby, bobby, bobby]
  expect forms(series, cat, monk) == [vous, vous, vous, vous, vous]
  expect names(series, cat, monk) == [brother, brother, brother, brother, brother]
}
