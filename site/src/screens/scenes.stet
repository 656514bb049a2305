// The scenes in the order that they air and in the order that they happen, with threads between.
import extra/sortable { Sortable }
import ../forms/episode_form { EpisodeForm }
import ../forms/scene_form { SceneForm }
import ../parts/buttons { AddButton, EditButton }
import ../parts/marks { TenseMark }
import ../register
import ../rules/chronology { Airing }
import ../rules/edits { Placement }
import ../rules/series { Episode, EpisodeId, Scene, SceneId }
import ../rules/timecode { Timecode }
import ../rules/words

type Entry = episode(Episode) | scene(Scene)

live aired = chronology.airings(register.series)

// A new scene is offered the minute after the episode's last one starts.
fn new_scene(episode: EpisodeId) -> Scene {
  latest = @aired.last_where(airing => airing.scene.episode == episode)?.scene.starts
  starts = if latest is some(start) { Timecode.of(start + 60) else start } else { 0 }
  Scene { id: SceneId(register.new_id()), title: "", episode, starts }
}

fn move_scene(id: SceneId, before: SceneId?) {
  var scene = copy register.series.scenes[register.series.scene_time(id) else return]
  scene.is_out_of_order = not chronology.is_in_order(register.series, scene, before)
  placement: Placement = if before is some(next) { :before(next) } else { :last }
  register.attempt(:put_scene(scene, placement), "{scene.title} can't go there.")
}

pub view Scenes() {
  var editing: Entry? = none

  <header>
    <hgroup>
      <h1>"Scenes"</h1>
      <p>
        "Forms of address follow the story, and secrets follow the airing. Drag a scene to change when it happens."
      </p>
    </hgroup>
    <AddButton
      class="primary"
      on.click={@editing = :episode(Episode { id: EpisodeId(register.new_id()), title: "" })}
    >
      "Add episode"
    </AddButton>
  </header>
  if register.series.episodes.is_empty() {
    <p class="empty">"Add the first episode, and then its scenes."</p>
  } else {
    <div class="orders">
      <section class="aired">
        <h2>"As it airs"</h2>
        for episode in register.series.episodes {
          <EpisodeRows episode={episode} on.open={@editing = value}/>
        }
      </section>
      <Threads/>
      <Story/>
    </div>
  }
  if @editing is some(entry) {
    match entry {
      :episode(episode) => <EpisodeForm
        key={episode.id}
        episode={episode}
        on.close={@editing = none}
      />
      :scene(scene) => <SceneForm key={scene.id} scene={scene} on.close={@editing = none}/>
    }
  }
}

view EpisodeRows(episode: Episode, on.open: Entry) {
  live title = words.episode(register.series, episode.id)

  <div class="episode">
    <h3>{@title}</h3>
    <AddButton
      class="small ghost"
      aria-label="Add a scene to {@title}"
      on.click={on.open(:scene(new_scene(episode.id)))}
    >
      "Scene"
    </AddButton>
    <EditButton what={@title} on.click={on.open(:episode(episode))}/>
  </div>
  for airing in @aired if airing.scene.episode == episode.id key airing.scene.id {
    <div class="scene" class.out-of-order={airing.tense != :present}>
      <time>{timecode.show(airing.scene.starts)}</time>
      <div>
        <span class="title">{airing.scene.title} " " <TenseMark tense={airing.tense}/></span>
        <small>{airing.scene.cast.map(id => words.person(register.series, id)).join(", ")}</small>
      </div>
      <EditButton what={airing.scene.title} on.click={on.open(:scene(airing.scene))}/>
    </div>
  }
}

// Every row of both lists is as high as the others, so the threads are drawn in units of one row.
view Threads() {
  live rows = @aired.size + register.series.episodes.size

  <svg
    class="threads"
    viewBox="0 0 10 {@rows}"
    preserveAspectRatio="none"
    style.height="{@rows * 3}rem"
    aria-hidden="true"
  >
    for at, airing in @aired {
      (left, right) = (at + airing.episode_number, airing.time)
      <path
        class.out-of-order={airing.tense != :present}
        d="M0 {left}.5 C5 {left}.5 5 {right}.5 10 {right}.5"
      />
    }
  </svg>
}

view Story() {
  <section class="story">
    <h2>"As it happens"</h2>
    <Sortable
      items={@aired.sorted_by(airing => airing.time)}
      id={airing => airing.scene.id}
      name={airing => airing.scene.title}
      label="Scenes in the order of the story"
      on.move={move_scene(value.id, value.before)}
    >
      view row(airing) { <StoryRow airing={airing}/> }
    </Sortable>
  </section>
}

view StoryRow(airing: Airing) {
  <span class="title" class.out-of-order={airing.tense != :present}>{airing.scene.title}</span>
  <small>"E{airing.episode_number}"</small>
}
