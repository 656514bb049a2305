// The guide for each episode's translator, to read, print or download.
import icons { Icon }
import widgets/tabs
import ../parts/marks { AddressMark, Cautions, TenseMark, VerdictMark }
import ../register
import ../rules/fixes { Fix }
import ../rules/giveaways { giveaways }
import ../rules/guide { Entry, Guide, SceneGuide }
import ../rules/guide_text
import ../rules/series { EpisodeId }
import ../rules/timecode
import ../rules/words

var chosen_episode: EpisodeId? = none

live episodes = register.series.episodes.map(episode => episode.id)
live episode = @episodes.first_where(id => id == @chosen_episode) else @episodes.first()
live written = @episode.map(id => guide.guide(register.series, register.language.id, id))

fn download(shown: Guide) {
  number = words.episode_number(register.series, shown.episode)
  name = "{register.series.title} E{number} {register.language.name}.txt"
  Files.download(Files.from_bytes(name, "text/plain", guide_text.text(register.series, shown)))
}

pub view Guides() {
  <header class="on-screen">
    <hgroup>
      <h1>"Episode guides"</h1>
      <p>"What each translator needs, with no name before the episode that reveals it."</p>
    </hgroup>
    if @written is some(shown) {
      <div class="row">
        <button on.click={Window.print()}><Icon name={icons.printer}/>"Print"</button>
        <button class="primary" on.click={download(shown)}>
          <Icon name={icons.download}/>"Download"
        </button>
      </div>
    }
  </header>
  if @written is some(shown) {
    <tabs.Tabs
      id="episodes"
      class="on-screen"
      aria-label="Episodes"
      items={@episodes}
      selected={shown.episode}
      on.select={@chosen_episode = value}
    >
      view label(id) { "Episode {words.episode_number(register.series, id)}" }
    </tabs.Tabs>
    <tabs.Panel id="episodes">
      for text in giveaways(register.series, shown) {
        <p class="alert warning on-screen giveaway">
          "This guide shows “{text}”, which gives a secret away. Change it before you send it."
        </p>
      }
      <Sheet shown={shown}/>
    </tabs.Panel>
  } else {
    <p class="empty">"Each episode that you add under Scenes gets a guide here."</p>
  }
}

view Sheet(shown: Guide) {
  <article class="sheet">
    <hgroup>
      <p>{guide_text.heading(register.series, shown)}</p>
      <h2>{words.episode(register.series, shown.episode)}</h2>
    </hgroup>
    for name in guide.names_revealed(register.series, shown.language, shown.episode) {
      <p class="revelation">
        <Icon name={icons.lock_open}/>{guide_text.revelation(register.series, shown.language, name)}
      </p>
    }
    if shown.scenes.is_empty() { <p class="muted">"This episode has no scenes yet."</p> }
    for scene in shown.scenes key scene.airing.scene.id { <ScenePart scene={scene}/> }
    if not shown.to_fix.is_empty() { <ToFix fixes={shown.to_fix}/> }
  </article>
}

view ScenePart(scene: SceneGuide) {
  <section class="scene">
    <header>
      <time>{timecode.show(scene.airing.scene.starts)}</time>
      <h3>{scene.heading}</h3>
      <TenseMark tense={scene.airing.tense}/>
    </header>
    if scene.entries.is_empty() {
      <p class="muted">"No two people are listed in this scene."</p>
    } else {
      <ul>
        for entry in scene.entries key (entry.exchange.speaker, entry.exchange.listener) {
          <EntryItem entry={entry}/>
        }
      </ul>
    }
  </section>
}

view EntryItem(entry: Entry) {
  <li class.changed={entry.was is not none}>
    <small>{words.pair(register.series, entry.exchange.speaker, entry.exchange.listener)}</small>
    <AddressMark address={entry.address}/>
    if entry.was is some(was) {
      <small class="was">
        "Last time: {words.address(register.series, entry.exchange.language, was)}"
      </small>
    }
    <Cautions cautions={entry.notes}/>
  </li>
}

// Every entry is drawn, with no `row_height`, so that a printout has them all.
view ToFix(fixes: [Fix]) {
  <section class="to-fix">
    <header><h3>"To fix"</h3></header>
    <ul>
      for fix in fixes {
        <li>
          <span>
            <time>{timecode.show(fix.at)}</time>
            " {guide_text.who_speaks(register.series, fix)}"
            <VerdictMark verdict={fix.verdict}/>
          </span>
          <Cautions cautions={fix.notes}/>
        </li>
      }
    </ul>
  </section>
}
