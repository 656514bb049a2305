// The form for a turning point.
import unicode
import ../parts/choice { Choice }
import ../parts/options
import ../register
import ../rules/identity { names_for }
import ../rules/series { Party, Rule }
import ./editor { Editor }

pub view RuleForm(rule: Rule, on.close) {
  var draft = copy rule

  live parties = options.parties(register.series)
  live names = names_for(register.series, @draft.listener)

  fn choose_listener(listener: Party) {
    @draft.listener = listener
    if @names.all(name => name.id != @draft.name) { @draft.name = none }
  }

  <Editor
    noun="turning point"
    change={:put_rule(Rule { ..@draft, why: unicode.trim(@draft.why) })}
    removal={if register.series.rule(rule.id) is none { none } else { :remove_rule(rule.id) }}
    is_changed={@draft != rule}
    on.close={on.close()}
  >
    <p class="muted">
      "This is for {register.language.name}, and in one direction. The reply has its own turning points."
    </p>
    <div class="form-row">
      <label>
        "Speaker"
        <Choice options={@parties} chosen={@draft.speaker} on.choose={@draft.speaker = value}/>
      </label>
      <label>
        "Listener"
        <Choice options={@parties} chosen={@draft.listener} on.choose={choose_listener(value)}/>
      </label>
    </div>
    <label>
      "From"
      <Choice
        aria-label="From"
        options={options.places(register.series)}
        chosen={@draft.since}
        on.choose={@draft.since = value}
      />
      <small>
        "It holds for the whole scene. For a switch partway through, start a new scene there."
      </small>
    </label>
    <div class="form-row">
      <label>
        "Form"
        <Choice
          options={options.forms(register.language, "No change")}
          chosen={@draft.form}
          on.choose={@draft.form = value}
        />
      </label>
      <label>
        "Name"
        <Choice
          aria-label="Name"
          options={options.names(@names, rule.language, "No change")}
          chosen={@draft.name}
          on.choose={@draft.name = value}
        />
        if @names.is_empty() { <small>"Names are added under Cast."</small> }
      </label>
    </div>
    <label>"Why" <input value={edit @draft.why}/></label>
  </Editor>
}
