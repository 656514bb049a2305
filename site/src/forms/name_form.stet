// The form for a name: how each language spells it, when the audience learns it, and where it's
// harmless.
import unicode
import ../parts/choice { Choice }
import ../parts/options
import ../register
import ../rules/series { Name }
import ../rules/words
import ./editor { Editor }

fn tidy(draft: Name) -> Name {
  var name = Name { ..draft, text: unicode.trim(draft.text), spellings: Map(), harmless: Map() }
  for language, spelling in draft.spellings {
    if not unicode.trim(spelling).is_empty() { name.spellings[language] = unicode.trim(spelling) }
  }

  for language, typed in draft.harmless {
    phrases: List<Text> = typed.map(it => copy unicode.trim(it)).filter(it => not it.is_empty())
    if not phrases.is_empty() { name.harmless[language] = phrases }
  }

  name
}

pub view NameForm(name: Name, on.close) {
  var draft = copy name

  <Editor
    noun="name"
    change={:put_name(tidy(@draft))}
    removal={if register.series.name(name.id) is none { none } else { :remove_name(name.id) }}
    is_changed={@draft != name}
    on.close={on.close()}
  >
    <label>
      "What {words.party(register.series, name.owner)} can be called"
      <input autofocus value={edit @draft.text}/>
    </label>
    <label>
      "The audience learns it"
      <Choice
        aria-label="The audience learns it"
        options={options.reveals(register.series)}
        chosen={@draft.revealed}
        on.choose={@draft.revealed = value}
      />
      <small>"No earlier episode is told to use it, even in a flashback."</small>
    </label>
    <fieldset>
      <legend>"Where it's translated"</legend>
      for language in register.series.languages {
        <label>
          "In {language.name}"
          <input
            placeholder={@draft.text}
            value={@draft.spellings.get(language.id) else ""}
            on.input={@draft.spellings[language.id] = value}
          />
        </label>
      }
    </fieldset>
    <fieldset>
      <legend>"Harmless phrases"</legend>
      <small>
        "Where the name stands within one of these in a subtitle, it's no spoiler, and isn't taken as the name used. Put each on a line of its own."
      </small>
      for language in register.series.languages {
        <label>
          "Harmless in {language.name}"
          <textarea
            rows="2"
            value={@draft.harmless_in(language.id).join("\n")}
            on.input={@draft.harmless[language.id] = value.split('\n').list().map(it => copy it)}
          ></textarea>
        </label>
      }
    </fieldset>
  </Editor>
}
