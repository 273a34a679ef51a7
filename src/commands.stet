// Carries out a request, and words its reply.
import server/config
import ./access { Caller }
import ./protocol { Request, reject }
import ./selector { CallKey, Decision, Shared }

pub fn run(caller: Caller, request: Request) -> Text {
  if caller.role != request.role() { return "ERR denied" }
  match request {
    :route(id, digits, at) => {
      if not config.has_memory_for_growth() { return reply_to(:too_many_calls) }
      reply_to(Shared.begin_call(own_call(caller, id), digits, at, Clock.monotonic()))
    }
    :next(id) => reply_to(Shared.continue_call(own_call(caller, id), Clock.monotonic()))
    :end(id) => {
      Shared.end_call(own_call(caller, id))
      "OK"
    }
    :look_up(digits, at) => {
      entry = Shared.look_up(digits, at) else return "OK no_route"
      groups = entry.groups.join(",")
      "OK line={entry.line} prefix={entry.prefix_text()} rule={entry.rule.text()} groups={groups}"
    }
  }
}

fn own_call(caller: Caller, id: Str) -> CallKey { CallKey { controller: caller.name, id } }

fn reply_to(decision: Decision) -> Text {
  match decision {
    :offer(group) => "TRY {group}"
    :exhausted => reject(:exhausted)
    :no_route => reject(:no_route)
    :too_many_calls => reject(:congestion)
    :duplicate_call => "ERR duplicate_call"
    :unknown_call => "ERR unknown_call"
  }
}
