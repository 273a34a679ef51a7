// Words what staff are told: which prefix and rule chose each group, and how each group stands.
import ./call { Call }
import ./group { State, Status }
import ./routing { Chain, Entry }

pub fn describe_chain(chain: Chain) -> Text {
  "table={chain[0].table_id.hex(8)} {chain.map(entry => describe_entry(entry.value)).join(" then ")}"
}

fn describe_entry(entry: Entry) -> Text {
  "line={entry.line} prefix={entry.prefix_text()} rule={entry.rule.text()} "
    + "groups={entry.groups.join(",")}"
}

pub fn describe_call(call: Call) -> Text {
  claim result.starts_with(describe_chain(call.chain))
  claim result.ends_with(" steps=".bytes + describe_steps(call).join(",").bytes)

  steps = describe_steps(call).join(",")
  "{describe_chain(call.chain)} local_time={call.time.text()} steps={steps}"
}

fn describe_steps(call: Call) -> List<Text> {
  // Every verdict is shown, in order, beside the group that gave it, and then any cause.
  claim result.size == call.steps.size
  claim every at, step in call.steps {
    if step.cause is some(cause) {
      result[at] == "{call.group_at(step.place)}:{step.verdict.name}:{cause}"
    } else {
      result[at] == "{call.group_at(step.place)}:{step.verdict.name}"
    }
  }

  call.steps.map(step => {
    said = "{call.group_at(step.place)}:{step.verdict.name}"
    if step.cause is some(cause) { "{said}:{cause}" } else { said }
  })
}

pub fn describe_status(group: Str, status: Status) -> Text {
  "group={group} state={status.state.name} used={status.used} limit={status.limit} "
    + "failures={status.failures}"
}

pub fn list_states(groups: [(Text, State)]) -> Text {
  if groups.is_empty() { return "none" }
  groups.map(((name, state)) => "{name}:{state.name}").join(",")
}
