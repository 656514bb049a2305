// The subtitles for which the guide has changed since they were last looked at.
import icons { Icon }
import ../forms/line_form { LineForm }
import ../register
import ../rules/looks
import ../rules/series { Line, Wording }
import ../rules/verdicts { Verdict }
import ../rules/words
import ./buttons { EditButton }
import ./marks { AddressMark, VerdictMark, WordingMark }

live lines = looks.in_airing_order(register.series, register.awaiting_a_look, register.language.id)

fn mark_seen(seen: [Line]) {
  register.attempt(:mark_seen(seen.map(line => line.id)), "That couldn't be marked.")
}

pub view AnotherLook() {
  var editing: Line? = none

  if not @lines.is_empty() {
    <section class="another-look" tabindex="-1">
      <header>
        <h2>"{@lines.size.with_noun("subtitle needs", "subtitles need")} another look"</h2>
        <button class="small" on.click={mark_seen(@lines)}>"Mark all as seen"</button>
      </header>
      <ul>
        for line in @lines row_height 44 {
          when = words.episode_and_time(register.series, line)
          <Change
            line={line}
            was={looks.seen_wording(register.series, line)}
            now={verdicts.expected_wording(register.series, line)}
            verdict={verdicts.verdict(register.series, line)}
          >
            <EditButton what="the subtitle at {when}" on.click={@editing = line}/>
            <button
              class="small ghost"
              aria-label="Mark {when} as seen"
              on.click={mark_seen([line])}
            >
              <Icon name={icons.check}/>"Seen"
            </button>
          </Change>
        }
      </ul>
    </section>
  }
  <OtherLanguages/>
  if @editing is some(line) {
    <LineForm key={line.id} line={line} on.close={@editing = none}/>
  }
}

// A change to the story or the cast reaches every language.
view OtherLanguages() {
  for language in register.series.languages if language.id != register.language.id {
    count = register.awaiting_a_look.count(line => line.language == language.id)
    if count > 0 {
      <p class="elsewhere">
        <button class="link" on.click={register.choose_language(language.id)}>
          "{count} in {language.name} {if count == 1 { "needs" } else { "need" }} another look"
        </button>
      </p>
    }
  }
}

// One subtitle, with what the guide said for it and what it says now.
pub view Change(line: Line, was: Wording, now: Wording, verdict: Verdict, children: view()) {
  <li class="change">
    <span class="cue">{words.episode_and_time(register.series, line)}</span>
    <span class="words">
      <small>{words.pair(register.series, line.speaker, line.listener)}</small>
      <span>
        if line.text.is_empty() { <AddressMark address={line.used}/> } else { {line.text} }
      </span>
    </span>
    <span class="shift">
      <span class="was"><small>"Guide was "</small><WordingMark wording={was}/></span>
      <span class="now"><small>" now "</small><WordingMark wording={now}/></span>
    </span>
    <span class="outcome"><VerdictMark verdict={verdict}/>children()</span>
  </li>
}
