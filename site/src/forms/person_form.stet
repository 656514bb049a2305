// The form for a character, or for a disguise and those who see through it.
import unicode
import ../parts/choice { Choice }
import ../parts/options
import ../register
import ../rules/series { Insight, Person, PersonId }
import ./editor { AddRow, Editor, RemoveRow }

pub view PersonForm(person: Person, on.close) {
  var draft = copy person

  live tidied = Person {
    ..@draft,
    label: unicode.trim(@draft.label),
    about: unicode.trim(@draft.about),
  }

  <Editor
    noun={if person.wearer is none { "character" } else { "disguise" }}
    change={:put_person(@tidied)}
    removal={
      if register.series.person(person.id) is none { none } else { :remove_person(person.id) }
    }
    is_changed={@draft != person}
    on.close={on.close()}
  >
    <label>
      "Working name"
      <input autofocus aria-label="Working name" value={edit @draft.label}/>
      <small>"Every guide shows this, so keep secrets out of it."</small>
    </label>
    <label>"About" <input value={edit @draft.about}/></label>
    if @draft.wearer is some(wearer) {
      <label>
        "Worn by"
        <Choice
          options={options.characters(register.series)}
          chosen={wearer}
          on.choose={@draft.wearer = value}
        />
      </label>
      <label>
        "The audience learns who it is"
        <Choice
          options={options.reveals(register.series)}
          chosen={@draft.unmasked}
          on.choose={@draft.unmasked = value}
        />
      </label>
      <Insights wearer={wearer} insights={edit @draft.insights}/>
    }
  </Editor>
}

view Insights(wearer: PersonId, edit insights: List<Insight>) {
  live others = options.characters(register.series).filter(option => option.value != wearer)
  live still_fooled = @others.first_where(option => @insights.all(it => it.who != option.value))

  <fieldset>
    <legend>"Seen through by"</legend>
    <small>
      "From then on, once the audience knows too, the two of them speak as they would without the disguise."
    </small>
    for at, insight in @insights key at {
      <div class="form-row">
        <Choice
          aria-label="Who knows {at + 1}"
          options={@others}
          chosen={insight.who}
          on.choose={@insights[at].who = value}
        />
        "from"
        <Choice
          aria-label="Knows from {at + 1}"
          options={options.places(register.series)}
          chosen={insight.since}
          on.choose={@insights[at].since = value}
        />
        <RemoveRow aria-label="Remove row {at + 1}" on.click={_ = @insights.remove(at)}/>
      </div>
    }
    if @still_fooled is some(next) {
      <AddRow on.click={@insights.push(Insight { who: next.value, since: :start })}>
        "Add someone who knows"
      </AddRow>
    }
  </fieldset>
}
