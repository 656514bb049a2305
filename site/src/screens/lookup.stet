// The first screen: how any two people speak to each other in any scene.
import icons { Icon }
import ../parts/choice { Choice }
import ../parts/marks { AddressMark, Cautions, FormMark, TenseMark }
import ../parts/options
import ../parts/scroll_hint { ScrollHint }
import ../register
import ../rules/address { Exchange, advice }
import ../rules/chronology { Airing }
import ../rules/explaining
import ../rules/identity { Pair }
import ../rules/series { Address, PersonId, Rule, SceneId }
import ../rules/timecode
import ../rules/words

var chosen_scene: SceneId? = none
var chosen_pair: Pair? = none

live aired = chronology.airings(register.series)

// Until someone picks a scene, show the first in which a form changes.
live current = @aired.first_where(airing => airing.scene.id == @chosen_scene)
  else @aired.first_where(has_switch)
  else @aired.first()

fn has_switch(airing: Airing) -> Bool {
  register.series.rules.any(rule => rule.since == :scene(airing.scene.id) and rule.form is not none)
}

// Until someone picks a pair, show the first two in the scene.
fn pair_in(airing: Airing) -> Pair? {
  everyone = register.series.people.map(person => person.id)
  if @chosen_pair is some(pair) and everyone.has(pair.0) and everyone.has(pair.1) { return pair }
  cast = airing.scene.cast
  candidates = cast + everyone.filter(id => not cast.has(id))
  (try candidates.get(0), try candidates.get(1))
}

// Picking the one who is already on the other side swaps the two.
fn choose_first(pair: Pair, id: PersonId) {
  @chosen_pair = (id, if id == pair.1 { pair.0 } else { pair.1 })
}

fn choose_second(pair: Pair, id: PersonId) {
  @chosen_pair = (if id == pair.0 { pair.1 } else { pair.0 }, id)
}

fn exchange(time: Size, speaker: PersonId, listener: PersonId) -> Exchange {
  Exchange { language: register.language.id, time, speaker, listener }
}

pub view Lookup() {
  <header>
    <hgroup>
      <h1>{register.series.title}</h1>
      <p>
        "Pick a scene and two people to see how they speak to each other in {register.language.name}."
      </p>
    </hgroup>
    if register.series.title == register.sample_series.title {
      <p class="muted">"This series is made up. " <a href="?show=series">"Start your own"</a></p>
    }
  </header>
  if @current is some(airing) and pair_in(airing) is some(pair) {
    <Reel time={airing.time}/>
    <div class="stage">
      <Frame airing={airing} pair={pair}/>
      <Matrix airing={airing} pair={pair}/>
    </div>
    <PairStory time={airing.time} pair={pair}/>
  } else {
    <div class="empty">
      <h2>"There's nobody to look up yet"</h2>
      <p>"It takes two characters and a scene."</p>
      <p class="row">
        <a class="button" href="?show=cast">"Add characters"</a>
        <a class="button" href="?show=scenes">"Add scenes"</a>
      </p>
    </div>
  }
}

// Every scene, in the order that it airs.
view Reel(time: Size) {
  live episodes = @aired.group_by(airing => airing.scene.episode)

  task keep_in_view {
    restart on time

    Window.scroll_into_view("reel-{time}")
  }

  <div class="scroll-frame">
    <div class="reel" role="group" aria-label="Scenes as they air">
      for episode, airings in @episodes {
        <div class="episode" style.flex-grow="{airings.size}">
          <small>{words.episode(register.series, episode)}</small>
          <div>
            for airing in airings {
              <button
                id="reel-{airing.time}"
                class="plain"
                class.out-of-order={airing.tense != :present}
                aria-pressed={airing.time == time}
                on.click={@chosen_scene = airing.scene.id}
              >
                {airing.scene.title}
              </button>
            }
          </div>
        </div>
      }
      <ScrollHint/>
    </div>
  </div>
}

view Frame(airing: Airing, pair: Pair) {
  live place = @aired.find_where(other => other.time == airing.time) else 0
  live people = options.people(register.series)

  fn step(by: Int) {
    if @aired.get(@place + by) is some(next) { @chosen_scene = next.scene.id }
  }

  <section class="frame dark" class.faded={airing.tense != :present} aria-label="The answer">
    <header>
      <button
        class="icon ghost"
        aria-label="Previous scene"
        disabled={@place == 0}
        on.click={step(-1)}
      >
        <Icon name={icons.chevron_left}/>
      </button>
      <hgroup>
        <h2>{airing.scene.title}</h2>
        <p>
          "Episode {airing.episode_number} · {timecode.show(airing.scene.starts)} "
          <TenseMark tense={airing.tense}/>
        </p>
      </hgroup>
      <button
        class="icon ghost"
        aria-label="Next scene"
        disabled={@place == @aired.size - 1}
        on.click={step(1)}
      >
        <Icon name={icons.chevron_right}/>
      </button>
    </header>
    <div class="answers" aria-live="polite">
      <Answer asked={exchange(airing.time, pair.0, pair.1)}/>
      <Answer asked={exchange(airing.time, pair.1, pair.0)}/>
    </div>
    <footer>
      <Choice
        aria-label="First person"
        options={@people}
        chosen={pair.0}
        on.choose={choose_first(pair, value)}
      />
      <Icon name={icons.arrow_left_right}/>
      <Choice
        aria-label="Second person"
        options={@people}
        chosen={pair.1}
        on.choose={choose_second(pair, value)}
      />
    </footer>
  </section>
}

view Answer(asked: Exchange) {
  live explained = explaining.explain(register.series, asked)

  <div class="answer">
    <h3>
      "{words.person(register.series, asked.speaker)} calls {words.person(register.series, asked.listener)}"
    </h3>
    <p class="said"><AddressMark address={@explained.address}/></p>
    if @explained.form_rule is some(rule) {
      <Reason part={if @explained.name_rule == rule { "Both" } else { "Form" }} rule={rule}/>
    }
    if @explained.name_rule is some(rule) and @explained.form_rule != rule {
      <Reason part="Name" rule={rule}/>
    }
    <Cautions cautions={@explained.cautions}/>
  </div>
}

view Reason(part: Str, rule: Rule) {
  <p class="reason">
    "{part}: {words.parties(register.series, rule)}, from {words.place(register.series, rule.since)}. "
    <em>{rule.why}</em>
  </p>
}

// Everyone against everyone. Those who are in the scene stand out.
view Matrix(airing: Airing, pair: Pair) {
  <section class="matrix" aria-label="Everyone in this scene">
    <table>
      <caption>"Each row speaks to each column. Those in the scene are in bold."</caption>
      <thead>
        <tr>
          <td></td>
          for listener in register.series.people {
            <th scope="col" class.present={airing.scene.cast.has(listener.id)}>{listener.label}</th>
          }
        </tr>
      </thead>
      <tbody>
        for speaker in register.series.people {
          <tr>
            <th scope="row" class.present={airing.scene.cast.has(speaker.id)}>{speaker.label}</th>
            for listener in register.series.people {
              <td>
                if identity.can_meet(register.series, speaker.id, listener.id) {
                  <Cell asked={exchange(airing.time, speaker.id, listener.id)} pair={pair}/>
                }
              </td>
            }
          </tr>
        }
      </tbody>
    </table>
  </section>
}

view Cell(asked: Exchange, pair: Pair) {
  live form = advice(register.series, asked).form
  live said = words.address(register.series, asked.language, Address { form: @form })

  <button
    class="plain"
    aria-label="{words.pair(register.series, asked.speaker, asked.listener)}: {@said}"
    aria-pressed={
      pair == (asked.speaker, asked.listener) or pair == (asked.listener, asked.speaker)
    }
    on.click={@chosen_pair = (asked.speaker, asked.listener)}
  >
    <FormMark form={@form}/>
  </button>
}

// The form that each of the two uses, scene by scene in the order of the story.
view PairStory(time: Size, pair: Pair) {
  <section class="pair-story">
    <h2>"Their story, in the order that it happens"</h2>
    <div class="scroll-frame">
      <div class="scroller">
        <table>
          <thead>
            <tr>
              <td></td>
              for at, scene in register.series.scenes {
                <th scope="col">
                  <button
                    class="plain"
                    aria-label="Go to {words.scene(register.series, at)}"
                    aria-pressed={at == time}
                    on.click={
                      @chosen_scene = scene.id
                      @chosen_pair = pair
                    }
                  >
                    {words.scene(register.series, at)}
                  </button>
                </th>
              }
            </tr>
          </thead>
          <tbody>
            for side, (speaker, listener) in [pair, (pair.1, pair.0)] key side {
              <tr>
                <th scope="row">{words.pair(register.series, speaker, listener)}</th>
                for at in 0..register.series.scenes.size {
                  <td class.now={at == time}>
                    <FormMark form={advice(register.series, exchange(at, speaker, listener)).form}/>
                  </td>
                }
              </tr>
            }
          </tbody>
        </table>
        <ScrollHint/>
      </div>
    </div>
  </section>
}
