// The forms for a language and its words for "you", and for a new series, which needs a language.
import unicode
import ../parts/choice { Choice, Option }
import ../register
import ../rules/languages { Preset }
import ../rules/series { Form, FormId, Language, LanguageId, Series, Tone }
import ./editor { AddRow, Editor, RemoveRow }

pub fn blank_language(id: LanguageId) -> Language {
  Language {
    id,
    name: "",
    forms: [
      Form { id: FormId(1), word: "", tone: :familiar },
      Form { id: FormId(2), word: "", tone: :formal },
    ],
  }
}

fn tidy(draft: Language) -> Language {
  var language = Language { ..draft, name: unicode.trim(draft.name) }
  for edit form in language.forms {
    form.word = unicode.trim(form.word)
    typed = form.signs.join(" ").replace(",", " ")
    form.signs = unicode.words(typed).map(sign => copy sign)
  }

  language
}

pub view LanguageForm(language: Language, on.close) {
  var draft = copy language

  live is_new = register.series.language(language.id) is none

  <Editor
    noun="language"
    change={:put_language(tidy(@draft))}
    removal={if @is_new { none } else { :remove_language(language.id) }}
    is_changed={@draft != language}
    on.close={on.close()}
  >
    <LanguageFields language={edit @draft} offers_presets={@is_new}/>
  </Editor>
}

pub view NewSeriesForm(on.close) {
  var title = ""
  var language = blank_language(LanguageId(1))

  <Editor
    noun="series"
    change={:replace_all(Series { title: unicode.trim(@title), languages: [tidy(@language)] })}
    removal={none}
    is_changed={@title != "" or @language != blank_language(@language.id)}
    on.close={on.close()}
  >
    <p class="alert warning">
      "This replaces {register.series.title} in this browser. To keep that, save it to a file first."
    </p>
    <label>"Title" <input autofocus value={edit @title}/></label>
    <LanguageFields language={edit @language} offers_presets={true}/>
  </Editor>
}

view LanguageFields(edit language: Language, offers_presets: Bool) {
  var preset: Preset? = none

  fn start_from(chosen: Preset?) {
    @preset = chosen
    @language = chosen?.language(@language.id) else blank_language(@language.id)
  }

  fn add_form() {
    @language.forms.push(Form { id: FormId(register.new_id()), word: "", tone: :neutral })
  }

  <div class="form-row">
    if offers_presets {
      <label>
        "Start from" <Choice options={presets()} chosen={@preset} on.choose={start_from(value)}/>
      </label>
    }
    <label>"Name of the language" <input value={edit @language.name}/></label>
  </div>
  <fieldset>
    <legend>"Its words for “you”"</legend>
    <small>
      "The last field is for other words that show the form in a subtitle, with spaces between."
    </small>
    for at, form in @language.forms {
      <div class="form-row">
        <input aria-label="Word {at + 1}" placeholder="Word" value={edit @language.forms[at].word}/>
        <select aria-label="Tone {at + 1}" value={edit @language.forms[at].tone}>
          for tone in Tone.all { <option value={tone.name}>{tone.label}</option> }
        </select>
        <input
          class="long"
          aria-label="Other words {at + 1}"
          placeholder="Other words"
          value={form.signs.join(" ")}
          on.input={@language.forms[at].signs = value.split(' ').list().map(sign => copy sign)}
        />
        <RemoveRow aria-label="Remove row {at + 1}" on.click={_ = @language.forms.remove(at)}/>
      </div>
    }
    <AddRow on.click={add_form()}>"Add a form"</AddRow>
  </fieldset>
}

fn presets() -> List<Option<Preset?>> {
  var found: List<Option<Preset?>> = [Option { value: none, label: "A blank language" }]
  for preset in Preset.all { found.push(Option { value: preset, label: preset.label }) }
  found
}
