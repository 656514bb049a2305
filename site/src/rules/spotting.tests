import ./helpers { bob, bobby, small_series, tu }
import ./series { NameId }

test "a phrase is found only as whole words" {
  expect mentions("Et toi, tu viens ?", "tu") and mentions("Viens-tu ?", "tu")
  expect not mentions("Une statue, c'est têtu.", "tu") and not mentions("Anything", "")
  expect mentions("Têtu comme tu es", "tu") and mentions("Le frère d'Anton", "Anton")
  expect mentions("Je t’aime", "t'") and not mentions("Y a-t-il quelqu'un ?", "t'")
  expect mentions("あなたは誰？", "あなた")
}

test "capitals in a phrase count, and capitals in the text don't hide one" {
  expect mentions("Tu viens ?", "tu") and mentions("ANTON !", "Anton")
  expect mentions("Kommen Sie?", "Sie") and not mentions("Kommen sie?", "Sie")
}

// French puts a no-break space after a title, and the page shows two spaces as one.
test "it makes no difference how the words of a phrase are spaced" {
  spellings: List<Text> = ["Mme Grey", "Mme\u{a0}Grey", "Mme\u{202f}Grey", "Mme  Grey", "Mme\nGrey"]
  for typed in spellings {
    for phrase in spellings { expect mentions("Oui, {typed}\u{a0}!", phrase) }
    expect not mentions("Oui, MmeGrey !", typed)
  }

  expect mentions("  (\n)", "(\n)")
}

test "a phrase is found where it overlaps a match that's inside a longer word" {
  expect mentions("Lola la la", "la la") and not mentions("Lola la", "la la")
}

test "any text can be searched for any phrase" (text: Text, phrase: Text) {
  expect phrase.is_empty() or mentions("{text} ({phrase})", "({phrase})")
}

test "a subtitle's form is guessed only if it's the one form there, and its longest name wins" {
  series = small_series()
  sir_bobby = Name { id: NameId(90), owner: :person(bob), text: "Sir Bobby" }
  (french, names) = (series.languages[0], series.names + [sir_bobby])
  expect address_in("Et toi, Bobby ?", french, names) == Address { form: tu, name: bobby }
  expect address_in("Tu ou vous, Sir Bobby ?", french, names) == Address { name: sir_bobby.id }
}
