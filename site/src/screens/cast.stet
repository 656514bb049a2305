// The characters, their disguises and their groups, and the names that each can be called.
import avatar { Avatar }
import icons { Icon }
import ../forms/group_form { GroupForm }
import ../forms/name_form { NameForm }
import ../forms/person_form { PersonForm }
import ../parts/buttons { AddButton, EditButton }
import ../register
import ../rules/series { Group, GroupId, Membership, Name, NameId, Party, Person, PersonId, Reveal }
import ../rules/words

type Entry = person(Person) | group(Group) | name(Name)

pub view Cast() {
  var editing: Entry? = none

  live first_character = register.series.people.first_where(person => person.wearer is none)?.id

  fn add_person(wearer: PersonId?) {
    @editing = :person(Person { id: PersonId(register.new_id()), label: "", wearer })
  }

  fn add_group() {
    @editing = :group(Group { id: GroupId(register.new_id()), label: "" })
  }

  <header>
    <hgroup>
      <h1>"Cast"</h1>
      <p>"Who is in the series, and what they can be called in {register.language.name}."</p>
    </hgroup>
    <div class="row">
      <AddButton disabled={@first_character is none} on.click={add_person(@first_character)}>
        "Add disguise"
      </AddButton>
      <AddButton class="primary" on.click={add_person(none)}>"Add character"</AddButton>
    </div>
  </header>
  if register.series.people.is_empty() {
    <p class="empty">"Start with the two people who talk the most."</p>
  }
  <ul class="cards people">
    for person in register.series.people {
      <PersonCard person={person} on.open={@editing = value}/>
    }
  </ul>
  <section>
    <header>
      <h2>"Groups"</h2>
      <AddButton on.click={add_group()}>"Add group"</AddButton>
    </header>
    <ul class="cards groups">
      for group in register.series.groups { <GroupCard group={group} on.open={@editing = value}/> }
      <li class="card">
        <header><h3>"Anyone"</h3></header>
        <p class="muted">
          "Everyone belongs to this. Its names are those that suit anybody, such as Monsieur."
        </p>
        <Names owner={:anyone} on.open={@editing = :name(value)}/>
      </li>
    </ul>
  </section>
  if @editing is some(entry) {
    match entry {
      :person(person) => <PersonForm key={person.id} person={person} on.close={@editing = none}/>
      :group(group) => <GroupForm key={group.id} group={group} on.close={@editing = none}/>
      :name(name) => <NameForm key={name.id} name={name} on.close={@editing = none}/>
    }
  }
}

view PersonCard(person: Person, on.open: Entry) {
  <li class="card" class.disguise={person.wearer is not none}>
    <header>
      if person.wearer is none {
        <Avatar name={person.label}/>
      } else {
        <span class="mask"><Icon name={icons.venetian_mask}/></span>
      }
      <h3>{person.label}</h3>
      <EditButton what={person.label} on.click={on.open(:person(person))}/>
    </header>
    if not person.about.is_empty() { <p class="muted">{person.about}</p> }
    if person.wearer is some(wearer) {
      <p class="secret">
        "Really {words.person(register.series, wearer)}{audience_knows(person.unmasked)}."
        for insight in person.insights key insight.who {
          " {words.person(register.series, insight.who)} knows from {words.place(register.series, insight.since)}."
        }
      </p>
    }
    <Names owner={:person(person.id)} on.open={on.open(:name(value))}/>
  </li>
}

fn audience_knows(unmasked: Reveal) -> Text {
  match unmasked {
    :known => ""
    :episode(id) =>
      ", as the audience learns in episode {words.episode_number(register.series, id)}"
    :not_yet => ", which the audience doesn't know"
  }
}

view GroupCard(group: Group, on.open: Entry) {
  <li class="card">
    <header>
      <h3>{group.label}</h3>
      <EditButton what={group.label} on.click={on.open(:group(group))}/>
    </header>
    if group.members.is_empty() { <p class="muted">"Nobody belongs yet."</p> }
    <ul class="members">
      for at, member in group.members key at {
        <li>
          {words.person(register.series, member.who)} <span class="muted">{stay(member)}</span>
        </li>
      }
    </ul>
    <Names owner={:group(group.id)} on.open={on.open(:name(value))}/>
  </li>
}

fn stay(member: Membership) -> Text {
  var text = ""
  if member.since != :start {
    text.add(" from {words.place(register.series, member.since)}")
  }

  if member.until is some(end) {
    text.add(" until {words.place(register.series, :scene(end))}")
  }

  text
}

view Names(owner: Party, on.open: Name) {
  <div class="names">
    for name in register.series.names if name.owner == owner {
      spelling = name.spelled_in(register.language.id)
      <button class="small" aria-label="Edit the name {spelling}" on.click={on.open(name)}>
        {spelling}
        match name.revealed {
          :known => {}
          :episode(id) => <small>
            " " <Icon name={icons.lock}/>"until E{words.episode_number(register.series, id)}"
          </small>
          :not_yet => <small>" " <Icon name={icons.lock}/>"secret"</small>
        }
      </button>
    }
    <AddButton
      class="small ghost"
      aria-label="Add a name for {words.party(register.series, owner)}"
      on.click={on.open(Name { id: NameId(register.new_id()), owner, text: "" })}
    >
      "Name"
    </AddButton>
  </div>
}
