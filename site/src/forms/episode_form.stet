// The form for an episode, and for its place in the order of airing.
import unicode
import ../parts/choice { Choice, Option }
import ../parts/options
import ../register
import ../rules/series { Episode, EpisodeId }
import ./editor { Editor }

fn episode_after(id: EpisodeId) -> EpisodeId? {
  register.series.episodes.get(try register.series.episode_place(id) + 1)?.id
}

fn places_for(id: EpisodeId) -> List<Option<EpisodeId?>> {
  var found = List<Option<EpisodeId?>>()
  for other in options.episodes(register.series) {
    if other.value != id {
      found.push(Option { value: other.value, label: "Before {other.label}" })
    }
  }

  found.push(Option { value: none, label: "Last" })
  found
}

pub view EpisodeForm(episode: Episode, on.close) {
  var title = copy episode.title
  var next = episode_after(episode.id)

  <Editor
    noun="episode"
    change={:put_episode(Episode { ..episode, title: unicode.trim(@title) }, @next)}
    removal={
      if register.series.episode_place(episode.id) is none {
        none
      } else {
        :remove_episode(episode.id)
      }
    }
    is_changed={@title != episode.title or @next != episode_after(episode.id)}
    on.close={on.close()}
  >
    <label>"Title" <input autofocus value={edit @title}/></label>
    <label>
      "Airs" <Choice options={places_for(episode.id)} chosen={@next} on.choose={@next = value}/>
    </label>
  </Editor>
}
