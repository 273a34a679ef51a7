// Carries out a request, and words its reply.
import ./protocol { Request, reject }
import ./selector { Decision, Shared }

pub fn run(request: Request) -> Text {
  match request {
    :route(id, digits, at) => reply_to(Shared.begin_call(id, digits, at, Clock.monotonic()))
    :next(id) => reply_to(Shared.continue_call(id, Clock.monotonic()))
    :end(id) => {
      Shared.end_call(id)
      "OK"
    }
    :look_up(digits, at) => {
      entry = Shared.look_up(digits, at) else return "OK no_route"
      groups = entry.groups.join(",")
      "OK line={entry.line} prefix={entry.prefix_text()} rule={entry.rule.text()} groups={groups}"
    }
  }
}

fn reply_to(decision: Decision) -> Text {
  match decision {
    :offer(group) => "TRY {group}"
    :exhausted => reject(:exhausted)
    :no_route => reject(:no_route)
    :duplicate_call => "ERR duplicate_call"
    :unknown_call => "ERR unknown_call"
  }
}
