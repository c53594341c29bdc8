// Groups the differences of all the sessions by their likely cause, and puts that into words.
import ./causes { Cause, Difference }
import ./outcome { Outcome }
import ./report

data Group { cause: Cause, members: List<Difference> }

fn group(differences: [Difference]) -> List<Group> {
  // Each cause has one group, which has all of its differences and no others.
  claim every difference in differences {
    any found in result { found.cause == difference.cause }
  }

  claim every later in 0..result.size {
    every earlier in 0..later { result[earlier].cause != result[later].cause }
  }

  claim every found in result {
    identical(found.members, differences.filter(difference => difference.cause == found.cause))
  }

  var groups = List<Group>()
  for first in differences {
    if groups.any(found => found.cause == first.cause) { continue }
    members = differences.filter(difference => difference.cause == first.cause)
    groups.push(Group { cause: first.cause, members })
  }

  groups
}

// The causes that touch the most sessions come first, apart from those that do no harm. What's
// accepted comes last.
pub fn lines(outcomes: [Outcome]) -> List<Text> {
  // The group of every difference is printed.
  claim every difference in causes.differences(outcomes) {
    any at in 0..result.size { result.has(numbered_title(at, difference.cause)) }
  }

  groups = group(causes.differences(outcomes)).sorted_by(found => {
    (found.cause is :accepted, is_harmless(found.cause, outcomes), -sessions_of(found.members).size)
  })

  if groups.is_empty() { return [] }

  var written: List<Text> = ["Differences by likely cause", ""]
  for at, found in groups {
    sessions = sessions_of(found.members)
    written.push(numbered_title(at, found.cause))
    for effect, members in by_effect(found) {
      count = sessions_of(members).size.with_noun("session", "sessions")
      written.push("   - {effect}{spread(members)} ({count})")
    }

    if found.cause is :calculation
        and sessions.all(session => has_new_question(outcomes[session])) {
      written.push(
        "   It could also be the default of a new question, as each of these sessions had one."
      )
    }

    written.append(session_names(sessions, outcomes) + [""])
  }

  written
}

// The decisions are quoted in the file's order.
fn by_effect(found: Group) -> Map<Text, List<Difference>> {
  if found.cause is not :accepted {
    return found.members.group_by(difference => difference.effect)
  }

  found.members
    .sorted_by(difference => difference.line else panic("a line covers it"))
    .group_by(difference => difference.effect)
}

fn is_harmless(cause: Cause, outcomes: [Outcome]) -> Bool {
  cause is :rewording | :extra_figures
    or (cause is :other_remarks and outcomes.all(outcome => outcome.remark_changes.lost.is_empty()))
}

fn sessions_of(members: [Difference]) -> List<Size> {
  Set.of(members.map(difference => difference.session)).keys()
}

fn has_new_question(outcome: Outcome) -> Bool {
  outcome.run.ledger.exchanges.any(exchange => exchange.decision is :new)
}

fn numbered_title(at: Int, cause: Cause) -> Text { "{at + 1}. {title(cause)}" }

fn title(cause: Cause) -> Text {
  match cause {
    :other_units(label) => "The units changed in \"{label}\""
    :other_choices(label) => "The menu changed in \"{label}\""
    :ambiguous(label) => "\"{label}\" has no clear match"
    :dropped(label) => "\"{label}\" is no longer asked"
    :new_question(label) => "\"{label}\" has no recorded answer"
    :asked_again(label) => "\"{label}\" was asked again, so its old answer may have been refused"
    :changed_default(label) => "The default changed in \"{label}\""
    :broke_off(reason) => "The replay broke off: {reason}"
    :nothing_to_compare => "No figures were found in the recording"
    :calculation => "The calculation changed"
    :calculation_where(label, answer) => "The calculation changed where \"{label}\" is {answer}"
    :rounding => "Figures are printed to a different number of places"
    :printout => "The results are printed differently"
    :other_remarks => "The results say something else"
    :extra_figures => "New figures are printed"
    :rewording => "Questions were reworded, and got their old answers"
    :accepted => "Accepted in the decisions"
  }
}

fn spread(members: [Difference]) -> Text {
  percents = members.filter_map(difference => difference.percent)
  least = report.signed(percents.min_by(percent => percent) else return "")
  most = report.signed(percents.max_by(percent => percent) else return "")
  if least == most { " by {least}" } else { " by {least} to {most}" }
}

const line_width = 100

fn session_names(sessions: [Size], outcomes: [Outcome]) -> List<Text> {
  if sessions.size == outcomes.size > 1 { return ["   in every session"] }
  var written = List<Text>(), line = "   in"
  for at, session in sessions {
    name = outcomes[session].name
    if at > 0 and line.size + name.size + 2 > line_width {
      written.push(replace(edit line, "     "))
    }

    line.add(" {name}{if at + 1 < sessions.size { "," } else { "" }}")
  }

  written + [line]
}
