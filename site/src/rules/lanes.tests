import ./helpers {
  add_rule, ann, bob, bobby, cat, crew, french, german, since, small_series, tu, vous,
}

test "a band runs to the next turning point in the story, and carries what it doesn't change" {
  var series = small_series()
  add_rule(edit series, :person(ann), :person(bob), since(3), form: tu)
  add_rule(edit series, :person(ann), :person(bob), :start, form: vous)
  add_rule(edit series, :person(ann), :person(bob), since(1), name: bobby)
  expect lanes(series, french)[0].bands.map(band => (band.from, band.to, band.address)) == [
    (4, 6, Address { form: tu, name: bobby }),
    (0, 2, Address { form: vous }),
    (2, 4, Address { form: vous, name: bobby }),
  ]
  expect lanes(series, german).is_empty()
}

test "pairs come before groups, each beside its reply" {
  var series = small_series()
  add_rule(edit series, :group(crew), :anyone, :start, form: tu)
  add_rule(edit series, :person(bob), :person(ann), :start, form: tu)
  add_rule(edit series, :person(ann), :person(cat), :start, form: tu)
  add_rule(edit series, :person(ann), :person(bob), :start, form: tu)
  expect lanes(series, french).map(lane => lane.bands[0].rule)
    == [3, 1, 2, 0].map(at => series.rules[at])
}

test "columns and places correspond" {
  series = small_series()
  expect [-2, 0, 1, 5, 9].map(column => since_at(series, column))
    == [:start, :start, since(0), since(4), since(4)]
  expect column_of(series, since(2)) == 3
}
