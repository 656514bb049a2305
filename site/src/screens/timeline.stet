// One language's turning points along the story.
import ../forms/rule_form { RuleForm }
import ../parts/buttons { AddButton }
import ../register
import ../rules/lanes { Band, Lane }
import ../rules/series { Party, Rule, RuleId }
import ../rules/words

fn new_rule() -> Rule {
  parties: (Party, Party) = match register.series.people {
    [first, second, ..] => (:person(first.id), :person(second.id))
    else => (:anyone, :anyone)
  }

  Rule {
    id: RuleId(register.new_id()),
    language: register.language.id,
    speaker: parties.0,
    listener: parties.1,
  }
}

pub view Timeline() {
  var editing: Rule? = none

  live all_lanes = lanes.lanes(register.series, register.language.id)

  <header>
    <hgroup>
      <h1>"Turning points"</h1>
      <p>
        "Where a form or a name changes in {register.language.name}, in the order of the story."
      </p>
    </hgroup>
    <AddButton class="primary" on.click={@editing = new_rule()}>"Add turning point"</AddButton>
  </header>
  if @all_lanes.is_empty() {
    <p class="empty">
      "Begin with how anyone speaks to anyone from the start, and then add the exceptions."
    </p>
  } else {
    <div class="chart">
      <div class="lanes" style.min-width="{13 + lanes.column_count(register.series) * 7 / 2}rem">
        <Axis/>
        <Lanes title="Two people" shown={@all_lanes.filter(is_pair)} on.open={@editing = value}/>
        <Lanes
          title="Groups, where two people have no rule of their own"
          shown={@all_lanes.filter(lane => not is_pair(lane))}
          on.open={@editing = value}
        />
      </div>
    </div>
  }
  if @editing is some(rule) {
    <RuleForm key={rule.id} rule={rule} on.close={@editing = none}/>
  }
}

fn is_pair(lane: Lane) -> Bool { lane.speaker is :person(_) and lane.listener is :person(_) }

view Axis() {
  <div class="lane axis">
    <span class="who"></span>
    <div id="axis" class="track">
      <span>"The start"</span>
      for scene in register.series.scenes {
        <span title={scene.title}>
          <b>"E{words.episode_number(register.series, scene.episode)} "</b>{scene.title}
        </span>
      }
    </div>
  </div>
}

view Lanes(title: Str, shown: [Lane], on.open: Rule) {
  if not shown.is_empty() { <h2>{title}</h2> }
  for lane in shown key (lane.speaker, lane.listener) {
    <div class="lane">
      <span class="who">{words.parties(register.series, lane.bands[0].rule)}</span>
      <div class="track" style.background-size="{percent(1)}% 100%">
        for band in lane.bands key band.rule.id {
          <BandBar band={band} on.open={on.open(band.rule)}/>
        }
      </div>
    </div>
  }
}

fn percent(columns: Int) -> F64 {
  F64(columns) * 100.0 / F64(lanes.column_count(register.series))
}

view BandBar(band: Band, on.open) {
  live said = words.address(register.series, band.rule.language, band.address)

  <div
    class="band"
    data-tone={words.form_of(register.series, band.rule.language, band.address.form)?.tone}
    style.left="{percent(band.from)}%"
    style.width="{percent(band.to - band.from)}%"
  >
    <button
      class="plain"
      aria-label="{words.parties(register.series, band.rule)}: {@said}, from {words.place(register.series, band.rule.since)}"
      on.click={on.open()}
    >
      {@said}
    </button>
  </div>
}
