// The brief's rules, stated of the edits that the page makes. Nothing here runs.
import ./address { Exchange, Question, advice, answers, rule_for }
import ./edits { applied, with_rule }
import ./looks { needs_another_look }
import ./precedence_promises { wearer_of }
import ./series { Line, LineId, Rule, RuleId, Series }
import ./verdicts { verdict }

// The turning point can't matter to this exchange: it's for another language, for a later scene of
// the story, or for one speaker who is neither this one nor under this one's disguise.
spec fn is_beside(series: Series, rule: Rule, exchange: Exchange) -> Bool {
  rule.language != exchange.language
    or series.time_of(rule.since) > exchange.time
    or (rule.speaker is :person(who)
      and who != exchange.speaker
      and wearer_of(series, exchange.speaker) != who)
}

// Saving or moving a turning point changes no answer that it's beside, both before and after. So
// address runs one way, languages are separate, and flashbacks follow the story.
pub proof fn saving_a_rule_leaves_the_rest(before: Series, rule: Rule, exchange: Exchange) {
  require is_beside(before, rule, exchange)
  require before.rule(rule.id) is not some(was) or is_beside(before, was, exchange)
  claim if applied(before, :put_rule(rule)) returns after {
    advice(after, exchange) == advice(before, exchange)
  }
}

// Nor does removing it.
pub proof fn removing_a_rule_leaves_the_rest(before: Series, id: RuleId, exchange: Exchange) {
  require every rule in before.rules { rule.id != id or is_beside(before, rule, exchange) }
  claim if applied(before, :remove_rule(id)) returns after {
    advice(after, exchange) == advice(before, exchange)
  }

  if applied(before, :remove_rule(id)) returns after {
    an_idle_rule_can_go(before, after, id, exchange, :form)
    an_idle_rule_can_go(before, after, id, exchange, :name)
  }
}

proof fn an_idle_rule_can_go(
  before: Series,
  after: Series,
  id: RuleId,
  exchange: Exchange,
  question: Question,
) {
  require identical(after, Series { ..before, rules: after.rules })
  require after.rules == before.rules.filter(it => it.id != id)
  require every rule in before.rules {
    rule.id != id or not answers(before, rule, exchange, question)
  }

  claim rule_for(after, exchange, question) == rule_for(before, exchange, question)

  prove every rule: Rule {
    answers(after, rule, exchange, question) == answers(before, rule, exchange, question)
  }
}

// What's shown while a turning point is dragged is what dropping it saves.
pub proof fn a_move_is_as_previewed(before: Series, rule: Rule) {
  claim if applied(before, :put_rule(rule)) returns after
      and with_rule(before, rule) returns shown {
    after == shown
  }
}

// Saving or moving a turning point lists a subtitle that had been looked at just when it changes
// the guide's answer for it.
pub proof fn a_move_lists_what_it_changes(before: Series, rule: Rule, line: Line) {
  require before.lines.has(line) and not needs_another_look(before, line)
  claim if applied(before, :put_rule(rule)) returns after {
    after.lines.has(line)
      and needs_another_look(after, line)
        == (verdicts.expected(after, line) != verdicts.expected(before, line))
  }
}

// Marking subtitles as seen takes just those off the list.
pub proof fn marking_clears_just_those(before: Series, ids: List<LineId>, at: Size) {
  require at < before.lines.size
  claim if applied(before, :mark_seen(ids)) returns after {
    spec was = before.lines[at]
    after.lines.size == before.lines.size
      and after.lines[at].id == was.id
      and needs_another_look(after, after.lines[at])
        == (needs_another_look(before, was) and not ids.has(was.id))
  }
}

// It changes no verdict. `verdict` never panics and always ends, so asking that it returns leaves
// out only running out of memory.
pub proof fn marking_excuses_nothing(before: Series, ids: List<LineId>, at: Size) {
  require at < before.lines.size
  claim if applied(before, :mark_seen(ids)) returns after
      and verdict(before, before.lines[at]) returns was
      and verdict(after, after.lines[at]) returns now {
    now == was
  }
}

// Saving subtitles takes those off the list.
pub proof fn saving_clears_those(before: Series, saved: List<Line>, line: Line) {
  require saved.any(it => it.id == line.id)
  claim if applied(before, :put_lines(saved)) returns after and after.lines.has(line) {
    not needs_another_look(after, line)
  }

  last = saved.find_last_where(it => it.id == line.id) else return
  prove if applied(before, :put_lines(saved)) returns after and after.lines.has(line) {
    after.line(saved[last].id) == line
  }
}

// Every other one is still there, on the list or off it as it was, and with the same verdict.
pub proof fn saving_leaves_the_others(before: Series, saved: List<Line>, line: Line) {
  require before.lines.has(line) and saved.all(it => it.id != line.id)
  claim if applied(before, :put_lines(saved)) returns after {
    after.lines.has(line) and needs_another_look(after, line) == needs_another_look(before, line)
  }

  claim if applied(before, :put_lines(saved)) returns after
      and verdict(before, line) returns was
      and verdict(after, line) returns now {
    now == was
  }
}

// Saving a subtitle as it is doesn't change its verdict, so an old spelling stays wrong.
pub proof fn saving_excuses_nothing(before: Series, line: Line) {
  require before.line(line.id) == line
  claim if applied(before, :put_lines([line])) returns after
      and after.line(line.id) is some(saved)
      and verdict(before, line) returns was
      and verdict(after, saved) returns now {
    now == was
  }
}
