// The form for a group, and for when each of its members belongs to it.
import unicode
import ../parts/choice { Choice }
import ../parts/options
import ../register
import ../rules/series { Group, Membership }
import ./editor { AddRow, Editor, RemoveRow }

pub view GroupForm(group: Group, on.close) {
  var draft = copy group

  live people = options.people(register.series)
  live next_member = @people.first_where(it => @draft.members.all(member => member.who != it.value))
    else @people.first()

  <Editor
    noun="group"
    change={:put_group(Group { ..@draft, label: unicode.trim(@draft.label) })}
    removal={if register.series.group(group.id) is none { none } else { :remove_group(group.id) }}
    is_changed={@draft != group}
    on.close={on.close()}
  >
    <label>"Name" <input autofocus placeholder="The crew" value={edit @draft.label}/></label>
    <fieldset>
      <legend>"Members"</legend>
      <small>"These go by story time. Someone who leaves and comes back gets a second row."</small>
      for at, member in @draft.members key at {
        <div class="form-row">
          <Choice
            aria-label="Member {at + 1}"
            options={@people}
            chosen={member.who}
            on.choose={@draft.members[at].who = value}
          />
          "from"
          <Choice
            aria-label="Joins {at + 1}"
            options={options.places(register.series)}
            chosen={member.since}
            on.choose={@draft.members[at].since = value}
          />
          "until"
          <Choice
            aria-label="Leaves {at + 1}"
            options={options.endings(register.series)}
            chosen={member.until}
            on.choose={@draft.members[at].until = value}
          />
          <RemoveRow aria-label="Remove row {at + 1}" on.click={_ = @draft.members.remove(at)}/>
        </div>
      }
      if @next_member is some(next) {
        <AddRow on.click={@draft.members.push(Membership { who: next.value })}>
          "Add a member"
        </AddRow>
      }
    </fieldset>
  </Editor>
}
