// The small labels that every screen uses, so that a form has the same color everywhere.
import icons { Icon }
import ../register
import ../rules/checking { Verdict }
import ../rules/chronology { Tense }
import ../rules/series { Address, Form, FormId }
import ../rules/words

pub view FormWord(form: Form) {
  <span class="form" data-tone={form.tone} translate="no">{form.word}</span>
}

// A form of the language that's being worked on.
pub view FormMark(form: FormId?) {
  if words.form_of(register.series, register.language.id, form) is some(found) {
    <FormWord form={found}/>
  } else {
    <span class="form">"no rule"</span>
  }
}

// A form and then a name, leaving out whichever is missing.
pub view AddressMark(address: Address) {
  <span class="address">
    if address.form is not none or address.name is none { <FormMark form={address.form}/> }
    if address.name is some(id) {
      " "
      <span class="name" translate="no">
        {words.name(register.series, register.language.id, id)}
      </span>
    }
  </span>
}

pub view TenseMark(tense: Tense) {
  if tense != :present {
    <span class="tense">
      <Icon name={if tense == :flashback { icons.rewind } else { icons.fast_forward }}/>
      {tense.label}
    </span>
  }
}

pub view Cautions(cautions: [Text]) {
  for caution in cautions {
    <p class="caution"><Icon name={icons.info}/>{caution}</p>
  }
}

pub view VerdictMark(verdict: Verdict) {
  <span class="badge" class.danger={verdict.is_problem} class.success={verdict == :agrees}>
    {verdict.label}
  </span>
}
