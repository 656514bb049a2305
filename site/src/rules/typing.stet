// A subtitle while it's being typed. Its form and its name follow its text, and end up as they
// would if the finished text had been pasted (rule 11).
import ./series { Address, FormId, Language, Line, NameId, Series }
import ./usage { followed_form, followed_name }

pub type Typing {
  pub line: Line,
  // The subtitle as it was when each was last picked. The text is compared with that, and not with
  // the last keystroke's, since a half-typed word may look like a form or a name.
  at_form_pick: Line,
  at_name_pick: Line,
}

// What it was logged with counts as picked.
pub fn Typing.new(line: Line) -> Typing { Typing { line, at_form_pick: line, at_name_pick: line } }

pub fn Typing.pick_form(edit self, form: FormId?) {
  @line.used.form = form
  @at_form_pick = @line
}

pub fn Typing.pick_name(edit self, name: NameId?) {
  @line.used.name = name
  @at_name_pick = @line
}

// Takes the subtitle with a new text, listener or episode, any of which may change what it uses.
pub fn Typing.follow(edit self, series: Series, language: Language, next: Line) {
  @line = Line {
    ..next,
    used: Address {
      form: followed_form(series, language, @at_form_pick, next),
      name: followed_name(series, language, @at_name_pick, next),
    },
  }
}
