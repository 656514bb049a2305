import ./helpers { bobby, cat, line_at, small_series, tu, vous }

// Ann's subtitle to Bob, after it has had each of these texts in turn.
fn typed(take typing: Typing, texts: [Text]) -> Typing {
  series = small_series()
  for text in texts {
    typing.follow(series, series.languages[0], Line { ..typing.line, text })
  }

  typing
}

fn blank() -> Typing { Typing(line_at(small_series(), 2)) }

test "the form and the name follow the text" {
  expect typed(blank(), ["Toi, Bobby !"]).line.used == Address { form: tu, name: bobby }
  expect typed(blank(), ["Toi, Bobby !", "Vous !"]).line.used == Address { form: vous }
}

test "a pick holds while the text shows what it did then, whatever else is picked meanwhile" {
  var typing = typed(blank(), ["Sors, Bobby !"])
  typing.pick_form(vous)
  typing = typed(typing, ["Sors, Bobby ! Tu"])
  expect typing.line.used == Address { form: tu, name: bobby }
  typing.pick_name(none)
  expect typed(typing, ["Sors, Bobby !"]).line.used == Address { form: vous }
}

test "a name that was picked goes with its listener, and comes back with them" {
  series = small_series()
  var typing = blank()
  typing.pick_name(bobby)
  to_bob = copy typing.line
  typing.follow(series, series.languages[0], Line { ..to_bob, listener: cat })
  expect typing.line.used.name is none
  typing.follow(series, series.languages[0], Line { ..typing.line, listener: to_bob.listener })
  expect typing.line == to_bob
}
