// Logs each routing decision with its prefix and rule, and each change in how a group stands.
import logging
import ./call { Call }
import ./group { State, Status, Verdict }
import ./groups { GroupChange }
import ./open_calls { CallKey }
import ./protocol { Rejection }
import ./routing { Chain, Entry }
import ./selector { Progress }

// Logs what this request's cause did, each group that it overflowed from, and then its offer or its
// rejection. A group is logged with the entry that listed it, and a rejection with the first.
pub fn log_progress(key: CallKey, progress: Progress) {
  if progress.reported is some(change) { log_change(change) }
  call = progress.call
  first_entry = entry_fields(key, call, 0)
  for step in call.steps[progress.first_step..] {
    group = call.group_at(step.place)
    if step.place.entry == 0 {
      with Log = first_entry { log_step(group, step.verdict) }
    } else {
      with Log = entry_fields(key, call, step.place.entry) { log_step(group, step.verdict) }
    }
  }

  if progress.group is none {
    with Log = first_entry { logging.info("reject", [cause_field(:exhausted)]) }
  }
}

fn log_step(group: Str, verdict: Verdict) {
  if verdict is :offered {
    logging.info("offer", [("group", "{group}")])
  } else {
    logging.info("overflow", [("group", "{group}"), ("reason", "{verdict.name}")])
  }
}

pub fn log_held_back(key: CallKey, call: Call, reported: GroupChange?) {
  if reported is some(change) { log_change(change) }
  with Log = entry_fields(key, call, 0) { logging.info("reject", [cause_field(:congestion)]) }
}

// For a call that's rejected before it has an entry.
pub fn log_rejection(key: CallKey, rejection: Rejection) {
  logging.info("reject", [cause_field(rejection)] + key_fields(key))
}

pub fn log_change(changed: GroupChange) {
  match changed.change {
    :suspended => logging.warn("suspend", [("group", "{changed.group}")])
    :restored => logging.info("restore", [("group", "{changed.group}")])
  }
}

pub fn log_block(group: Str, is_blocked: Bool, staff: Str) {
  message: LogLine = if is_blocked { "block" } else { "unblock" }
  logging.info(message, [("group", "{group}"), ("staff", "{staff}")])
}

fn cause_field(rejection: Rejection) -> (LogLine, LogLine) { ("cause", "{rejection.name}") }

fn key_fields(key: CallKey) -> List<(LogLine, LogLine)> {
  [("controller", "{key.controller}"), ("call", "{key.id}")]
}

fn entry_fields(key: CallKey, call: Call, position: Size) -> logging.ExtraFields {
  entry = call.chain[position]
  fields: List<(LogLine, LogLine)> = [
    ("local_time", "{call.time.text()}"),
    ("table", "{entry.table_id.hex(8)}"),
    ("line", "{entry.line}"),
    ("prefix", "{entry.prefix_text()}"),
    ("rule", "{entry.rule.text()}"),
  ]

  logging.ExtraFields { fields: key_fields(key) + fields }
}
