// The form for a scene: where it airs, when it happens and who is in it.
import text_search
import unicode
import widgets/combobox { MultiSelect }
import ../parts/choice { Choice, Option }
import ../parts/options
import ../register
import ../rules/edits { Placement }
import ../rules/series { PersonId, Scene }
import ../rules/timecode
import ../rules/words
import ./editor { Editor }

fn is_new(scene: Scene) -> Bool { register.series.scene_time(scene.id) is none }

fn placements(scene: Scene) -> List<Option<Placement>> {
  var found = List<Option<Placement>>()
  if not is_new(scene) {
    found.push(Option { value: :unchanged, label: "Where it is now" })
  }

  found.push(Option { value: :as_aired, label: "In the order that it airs" })
  heading = "A flashback or a flash-forward"
  for time, other in register.series.scenes {
    if other.id == scene.id { continue }
    label = "Just before {words.scene(register.series, time)}"
    found.push(Option { value: :before(other.id), label, heading })
  }

  found.push(Option { value: :last, label: "After everything else", heading })
  found
}

pub view SceneForm(scene: Scene, on.close) {
  live usual_placement: Placement = if is_new(scene) { :as_aired } else { :unchanged }

  var draft = copy scene
  var typed_start = timecode.show(scene.starts)
  var placement = @usual_placement

  live starts = timecode.read(@typed_start)
  live tidied = Scene {
    ..@draft,
    title: unicode.trim(@draft.title),
    starts: @starts else scene.starts,
    is_out_of_order: match @placement {
      :unchanged => scene.is_out_of_order
      :as_aired => false
      :before(_) | :last => true
    },
  }

  <Editor
    noun="scene"
    change={:put_scene(@tidied, @placement)}
    removal={if is_new(scene) { none } else { :remove_scene(scene.id) }}
    is_changed={@tidied != scene or @placement != @usual_placement}
    mistake={
      if @starts is none { "Write the start as minutes and seconds, such as 12:30." } else { none }
    }
    on.close={on.close()}
  >
    <label>"Title" <input autofocus value={edit @draft.title}/></label>
    <div class="form-row">
      <label>
        "Episode"
        <Choice
          options={options.episodes(register.series)}
          chosen={@draft.episode}
          on.choose={@draft.episode = value}
        />
      </label>
      <label>"Starts at" <input value={edit @typed_start}/></label>
    </div>
    <label>
      "In the story, it happens"
      <Choice options={placements(scene)} chosen={@placement} on.choose={@placement = value}/>
    </label>
    <CastField cast={edit @draft.cast}/>
  </Editor>
}

fn as_option(id: PersonId) -> combobox.Option {
  combobox.Option { value: "{Int(id)}", label: words.person(register.series, id) }
}

view CastField(edit cast: List<PersonId>) {
  var search = ""

  live matches =
    register.series.people.filter(person => text_search.contains(person.label, @search))

  <div class="field">
    <label for="scene-cast">"Who is in it"</label>
    <MultiSelect
      id="scene-cast"
      chosen={@cast.map(as_option)}
      options={@matches.map(person => as_option(person.id))}
      on.search={@search = value}
      on.change={@cast = value.filter_map(option => option.value.to_int()).map(id => PersonId(id))}
    />
    <small>"Pick the disguise for anyone who is wearing one."</small>
  </div>
}
