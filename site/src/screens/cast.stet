// The characters and their disguises.
import avatar { Avatar }
import icons { Icon }
import ../forms/person_form { PersonForm }
import ../parts/buttons { AddButton, EditButton }
import ../register
import ../rules/series { Person, PersonId }
import ../rules/words

pub view Cast() {
  var editing: Person? = none

  live first_character = register.series.people.first_where(person => person.wearer is none)?.id

  fn add(wearer: PersonId?) {
    @editing = Person { id: PersonId(register.new_id()), label: "", wearer }
  }

  <header>
    <hgroup>
      <h1>"Cast"</h1>
      <p>"Who is in the series, what they can be called, and which groups they belong to."</p>
    </hgroup>
    <div class="row">
      <AddButton disabled={@first_character is none} on.click={add(@first_character)}>
        "Add disguise"
      </AddButton>
      <AddButton class="primary" on.click={add(none)}>"Add character"</AddButton>
    </div>
  </header>
  if register.series.people.is_empty() {
    <p class="empty">"Start with the two people who talk the most."</p>
  }
  <ul class="cards people">
    for person in register.series.people {
      <PersonCard person={person} on.open={@editing = person}/>
    }
  </ul>
  if @editing is some(person) {
    <PersonForm key={person.id} person={person} on.close={@editing = none}/>
  }
}

view PersonCard(person: Person, on.open) {
  <li class="card" class.disguise={person.wearer is not none}>
    <header>
      if person.wearer is none {
        <Avatar name={person.label}/>
      } else {
        <span class="mask"><Icon name={icons.venetian_mask}/></span>
      }
      <h3>{person.label}</h3>
      <EditButton what={person.label} on.click={on.open()}/>
    </header>
    if not person.about.is_empty() { <p class="muted">{person.about}</p> }
    if person.wearer is some(wearer) {
      <p class="secret">
        "Really {words.person(register.series, wearer)}."
        for insight in person.insights key insight.who {
          " {words.person(register.series, insight.who)} knows from {words.place(register.series, insight.since)}."
        }
      </p>
    }
  </li>
}
