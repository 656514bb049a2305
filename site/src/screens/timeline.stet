// One language's turning points along the story, where they can be moved.
import page
import extra/sortable/dragging
import ../forms/rule_form { RuleForm }
import ../parts/another_look { AnotherLook, Change }
import ../parts/buttons { AddButton }
import ../parts/scroll_hint { ScrollHint }
import ../register
import ../rules/edits
import ../rules/lanes { Band, Lane }
import ../rules/looks
import ../rules/series { Party, Rule, RuleId, Series }
import ../rules/verdicts
import ../rules/words

fn new_rule() -> Rule {
  parties: (Party, Party) = match register.series.people {
    [first, second, ..] => (:person(first.id), :person(second.id))
    else => (:anyone, :anyone)
  }

  Rule {
    id: RuleId(register.new_id()),
    language: register.language.id,
    speaker: parties.0,
    listener: parties.1,
  }
}

// A turning point that's being dragged, and by how many columns. Nothing is saved until it's
// dropped.
data Move { id: RuleId, columns: Int }

var held: Move? = none

// The column in which the pointer was pressed, which may be to the right of where the band begins.
var pressed_column = 0

live held_rule = if @held is some(move) { moved_rule(move) } else { none }

fn moved_rule(move: Move) -> Rule? {
  rule = try register.series.rule(move.id)
  column = lanes.column_of(register.series, rule.since) + move.columns
  Rule { ..rule, since: lanes.since_at(register.series, column) }
}

fn save(move: Move) {
  rule = moved_rule(move) else return
  register.attempt(:put_rule(rule), "It can't go there.")
}

// With Alt or Command, an arrow key is the browser's Back or Forward.
fn nudge(press: KeyEvent, move: Move) {
  if press.alt or press.ctrl or press.meta { return }
  press.prevent_default()
  save(move)
}

fn column_under(x: F64) -> Int {
  axis = page.rect("#axis") else panic("a drag is always under the axis")
  count = lanes.column_count(register.series)
  ((x - axis.x) / axis.width * F64(count)).floor().to_int_clamped(-count, 2 * count)
}

fn lift(id: RuleId, x: F64) {
  @held = Move { id, columns: column_under(x) - @pressed_column }
}

fn follow(x: F64) {
  columns = column_under(x) - @pressed_column
  if @held is some(move) and move.columns != columns { @held = Move { id: move.id, columns } }
}

fn drop() {
  move = replace(edit @held, none) else return
  save(move)
}

pub view Timeline() {
  var editing: Rule? = none

  live drag = dragging.drag<RuleId>(
    on.lift: lift(value, @drag.pointer.x),
    on.follow: follow(@drag.pointer.x),
    on.drop: drop(),
    on.cancel: @held = none,
  )
  live shown = if @held_rule is some(rule) {
    edits.with_rule(register.series, rule)
  } else {
    register.series
  }

  live all_lanes = lanes.lanes(@shown, register.language.id)

  // The browser's Back button can take the screen away in the middle of a drag.
  task forget_old_drag { @held = none }

  task cancel_at_escape {
    run while @held is not none

    await Window.wait_for_key("Escape")
    @held = none
  }

  <header>
    <hgroup>
      <h1>"Turning points"</h1>
      <p>
        "Where a form or a name changes in {register.language.name}, in the order of the story."
      </p>
    </hgroup>
    <AddButton class="primary" on.click={@editing = new_rule()}>"Add turning point"</AddButton>
  </header>
  if @all_lanes.is_empty() {
    <p class="empty">
      "Begin with how anyone speaks to anyone from the start, and then add the exceptions."
    </p>
    <AnotherLook/>
  } else {
    <div class="board">
      <div class="scroll-frame">
        <div class="chart" on.touchmove={if @drag.is_lifted { event.prevent_default() }}>
          <div
            class="lanes"
            style.min-width="{13 + lanes.column_count(register.series) * 7 / 2}rem"
          >
            <Axis/>
            for at, lane in @all_lanes key (lane.speaker, lane.listener) {
              if at == 0 or is_pair(@all_lanes[at - 1]) != is_pair(lane) {
                <h2>
                  if is_pair(lane) { "Two people" } else { "Otherwise, by group" }
                </h2>
              }
              <LaneRow lane={lane} drag={@drag} on.open={@editing = value}/>
            }
          </div>
          <ScrollHint/>
        </div>
      </div>
      if @held_rule is some(rule) {
        <Preview rule={rule} after={@shown}/>
      } else {
        <AnotherLook/>
        <p id="timeline-hint" class="hint">
          "Drag a turning point, or use the arrow keys, to move it and see which subtitles that affects. Click it to edit it."
        </p>
      }
    </div>
  }
  if @editing is some(rule) {
    <RuleForm key={rule.id} rule={rule} on.close={@editing = none}/>
  }
}

fn is_pair(lane: Lane) -> Bool { lane.speaker is :person(_) and lane.listener is :person(_) }

view Axis() {
  <div class="lane axis">
    <span class="who"></span>
    <div id="axis" class="track">
      <span>"The start"</span>
      for scene in register.series.scenes {
        <span title={scene.title}>
          <b>"E{words.episode_number(register.series, scene.episode)} "</b>{scene.title}
        </span>
      }
    </div>
  </div>
}

view LaneRow(lane: Lane, drag: dragging.drag<RuleId>, on.open: Rule) {
  <div class="lane">
    <span class="who">{words.parties(register.series, lane.bands[0].rule)}</span>
    <div class="track" style.background-size="{percent(1)}% 100%">
      for band in lane.bands key band.rule.id {
        <BandBar band={band} drag={drag} on.open={on.open(band.rule)}/>
      }
    </div>
  </div>
}

fn percent(columns: Int) -> F64 {
  F64(columns) * 100.0 / F64(lanes.column_count(register.series))
}

view BandBar(band: Band, drag: dragging.drag<RuleId>, on.open) {
  live said = words.address(register.series, band.rule.language, band.address)

  <div
    class="band"
    class.held={@held?.id == band.rule.id}
    data-tone={words.form_of(register.series, band.rule.language, band.address.form)?.tone}
    style.left="{percent(band.from)}%"
    style.width="{percent(band.to - band.from)}%"
  >
    <button
      class="plain"
      aria-label="{words.parties(register.series, band.rule)}: {@said}, from {words.place(register.series, band.rule.since)}"
      aria-describedby="timeline-hint"
      title={if band.rule.why.is_empty() { @said } else { "{@said}: {band.rule.why}" }}
      on.click={on.open()}
      on.pointerdown={
        if drag.begin(band.rule.id, event.handle) { @pressed_column = column_under(event.client_x) }
      }
      on.keydown.left={nudge(event, Move { id: band.rule.id, columns: -1 })}
      on.keydown.right={nudge(event, Move { id: band.rule.id, columns: 1 })}
    >
      {@said}
    </button>
  </div>
}

// What dropping the turning point here would do.
view Preview(rule: Rule, after: Series) {
  live lines =
    looks.in_airing_order(after, looks.affected_lines(register.series, after), rule.language)

  <section class="another-look preview">
    <header>
      <h2>
        "From {words.place(after, rule.since)}, this affects {@lines.size.with_noun("subtitle", "subtitles")}"
      </h2>
    </header>
    <ul>
      for line in @lines row_height 44 {
        <Change
          line={line}
          was={verdicts.expected_wording(register.series, line)}
          now={verdicts.expected_wording(after, line)}
          verdict={verdicts.verdict(after, line)}
        />
      }
    </ul>
  </section>
}
