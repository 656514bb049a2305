// The small labels that every screen uses, so that a form has the same color everywhere.
import icons { Icon }
import ../register
import ../rules/chronology { Tense }
import ../rules/series { Address, FormId, Tone, Wording }
import ../rules/verdicts { Verdict }
import ../rules/words

pub view FormWord(word: Str, tone: Tone?) {
  <span class="form" data-tone={tone} translate="no">{word}</span>
}

// A form of the language that's being worked on.
pub view FormMark(form: FormId?) {
  if words.form_of(register.series, register.language.id, form) is some(found) {
    <FormWord word={found.word} tone={found.tone}/>
  } else {
    <span class="form">"no rule"</span>
  }
}

pub view AddressMark(address: Address) {
  <WordingMark wording={words.wording(register.series, register.language.id, address)}/>
}

// A form and then a name, leaving out whichever is missing.
pub view WordingMark(wording: Wording) {
  <span class="address">
    if wording.form is some(form) {
      tone = words.form_of(register.series, register.language.id, form.id)?.tone
      <FormWord word={form.text} tone={tone}/>
    } else if wording.name is none {
      <FormMark form={none}/>
    }
    if wording.name is some(name) {
      " "
      <span class="name" translate="no">{name.text}</span>
    }
  </span>
}

pub view TenseMark(tense: Tense) {
  if tense != :present {
    <span class="tense">
      <Icon name={if tense == :flashback { icons.rewind } else { icons.fast_forward }}/>
      {tense.label}
    </span>
  }
}

pub view Cautions(cautions: [Text]) {
  for caution in cautions {
    <p class="caution"><Icon name={icons.info}/>{caution}</p>
  }
}

pub view VerdictMark(verdict: Verdict) {
  <span class="badge" class.danger={verdict.is_problem} class.success={verdict == :agrees}>
    {verdict.label}
  </span>
}
