// How a change in the record is put into words.
import ../../src/state { Change, Concern }
import ./pair_parts { risk_label }
import ./person_parts { role_label }

pub fn headline(change: Change) -> Text {
  match change {
    :duty(_, none, now) => "Added the duty “{now.name}”"
    :duty(_, some(was), _) => "Changed the duty “{was.name}”"
    :retirement(_, name, true) => "Retired the duty “{name}”"
    :retirement(_, name, false) => "Restored the duty “{name}”"
    :pair(_, names, none, _) => "Forbade the pair {quoted_pair(names)}"
    :pair(_, names, _, none) => "Removed the pair {quoted_pair(names)}"
    :pair(_, names, _, _) => "Changed the pair {quoted_pair(names)}"
    :profile(_, was, _) => "Changed {was.name}'s details"
    :departure(_, name, true) => "Marked {name} as having left"
    :departure(_, name, false) => "Let {name} back in"
    :role(_, name, _, _) => "Changed {name}'s role"
    :invitation(_, profile, email, _) => "Invited {profile.name} at {email}"
    :new_link(_, name, email) => "Sent {name} a new invitation at {email}"
    :withdrawn_invitation(_, name, email) => "Withdrew {name}'s invitation at {email}"
    :new_round => "Started a new round"
    :standard_list => "Loaded the standard list"
  }
}

pub fn quoted_pair(names: (Text, Text)) -> Text { "“{names.0}” and “{names.1}”" }

// Says what changed from what to what, a line for each field.
pub fn details(change: Change) -> List<Text> {
  lines: List<Text?> = match change {
    :duty(_, was, now) => [
      if was is some(it) { line("Name", it.name, now.name) } else { none },
      line("Area", was?.area, now.area),
      line("What it involves", was?.description, now.description),
    ]
    :pair(_, _, was, now) => [
      line("Risk", risk_of(was), risk_of(now)),
      line("What could go wrong", was?.harm, now?.harm),
    ]
    :profile(_, was, now) => [
      line("Name", was.name, now.name),
      line("Job title", was.job_title, now.job_title),
    ]
    :role(_, _, was, now) => [line("Role", Text(role_label(was)), Text(role_label(now)))]
    :invitation(_, profile, _, role) => [
      line("Role", none, Text(role_label(role))),
      line("Job title", none, profile.job_title),
    ]
    else => []
  }

  lines.filter_map(it => it)
}

fn risk_of(concern: Concern?) -> Text? { concern.map(it => Text(risk_label(it.risk))) }

// Something that was added or removed has only one value to show.
fn line(label: Str, was: Text?, now: Text?) -> Text? {
  if (was else "") == (now else "") { return none }
  match (was, now) {
    (some(before), some(after)) => "{label}: from {quoted(before)} to {quoted(after)}"
    else => "{label}: {was else now else ""}"
  }
}

fn quoted(text: Str) -> Text {
  if text.is_empty() { "nothing" } else { "“{text}”" }
}
