// Logs each routing decision with its prefix and rule, and each change in how a group stands.
import logging { ExtraFields }
import ./call { Call }
import ./group { Verdict }
import ./groups { GroupChange }
import ./open_calls { CallKey }
import ./protocol { Rejection }
import ./selector { Decision, Progress }

// Logs what a request's cause did, each group that it overflowed from, and then its offer or its
// rejection. A group is logged with the entry that listed it, and a rejection with the call's first
// entry, if it has one.
pub fn log_decision(key: CallKey, decision: Decision) {
  extra = match decision {
    :advanced(Progress { call, reported, .. }) | :held_back(call, reported) => {
      if reported is some(change) { log_change(change) }
      entry_fields(key, call, 0)
    }
    :no_route | :no_room => ExtraFields { fields: key_fields(key) }
    :duplicate_call | :unknown_call => return
  }

  if decision is :advanced(progress) { log_steps(key, progress, first_entry: extra) }
  if decision.rejection() is some(rejection) {
    logging.info("reject", [cause_field(rejection)] + extra.fields)
  }
}

// Most calls never leave their first entry, so its fields are built once and shared by all their
// lines. That only saves time.
fn log_steps(key: CallKey, progress: Progress, first_entry: ExtraFields) {
  call = progress.call
  for step in call.steps[progress.first_step..] {
    group = call.group_at(step.place)
    if step.place.entry == 0 {
      with Log = first_entry { log_step(group, step.verdict) }
    } else {
      with Log = entry_fields(key, call, step.place.entry) { log_step(group, step.verdict) }
    }
  }
}

fn log_step(group: Str, verdict: Verdict) {
  if verdict is :offered {
    logging.info("offer", [("group", "{group}")])
  } else {
    logging.info("overflow", [("group", "{group}"), ("reason", "{verdict.name}")])
  }
}

pub fn log_change(changed: GroupChange) {
  match changed.change {
    :suspended => logging.warn("suspend", [("group", "{changed.group}")])
    :restored => logging.info("restore", [("group", "{changed.group}")])
  }
}

pub fn log_block(group: Str, is_blocked: Bool, staff: Str) {
  message: LogLine = if is_blocked { "block" } else { "unblock" }
  logging.info(message, [("group", "{group}"), ("staff", "{staff}")])
}

fn cause_field(rejection: Rejection) -> (LogLine, LogLine) { ("cause", "{rejection.name}") }

fn key_fields(key: CallKey) -> List<(LogLine, LogLine)> {
  [("controller", "{key.controller}"), ("call", "{key.id}")]
}

fn entry_fields(key: CallKey, call: Call, position: Size) -> ExtraFields {
  entry = call.chain[position]
  fields: List<(LogLine, LogLine)> = [
    ("local_time", "{call.time.text()}"),
    ("table", "{entry.table_id.hex(8)}"),
    ("line", "{entry.line}"),
    ("prefix", "{entry.prefix_text()}"),
    ("rule", "{entry.rule.text()}"),
  ]

  ExtraFields { fields: key_fields(key) + fields }
}
