// Carries out a request, and words its reply.
import server/config
import ./access { Caller }
import ./protocol { Cause, Request }
import ./report
import ./selector { CallKey, Decision, Shared }

pub fn run(caller: Caller, request: Request) -> Text {
  if caller.role != request.role() { return "ERR denied" }
  match request {
    :route(id, digits, at) => {
      key = own_call(caller, id)
      if not config.has_memory_for_growth() { return announce(key, :too_many_calls) }
      announce(key, Shared.begin_call(key, digits, at, Clock.monotonic()))
    }
    :next(id) => {
      key = own_call(caller, id)
      announce(key, Shared.continue_call(key, Clock.monotonic()))
    }
    :end(id) => {
      Shared.end_call(own_call(caller, id))
      "OK"
    }
    :look_up(digits, at) => {
      entry = Shared.look_up(digits, at) else return "OK no_route"
      "OK {report.describe_entry(entry.value)}"
    }
    :why(controller, id) => {
      call = Shared.find_call(CallKey { controller, id }) else return "ERR unknown_call"
      "OK {report.describe_call(call)}"
    }
  }
}

fn own_call(caller: Caller, id: Str) -> CallKey { CallKey { controller: caller.name, id } }

// Logs a decision, and returns the controller's reply.
fn announce(key: CallKey, decision: Decision) -> Text {
  match decision {
    :advanced(progress) => {
      report.log_progress(key, progress)
      if progress.group is some(group) { "TRY {group}" } else { protocol.reject(:exhausted) }
    }
    :no_route => turn_away(key, :no_route)
    :too_many_calls => turn_away(key, :congestion)
    :duplicate_call => "ERR duplicate_call"
    :unknown_call => "ERR unknown_call"
  }
}

fn turn_away(key: CallKey, cause: Cause) -> Text {
  report.log_rejection(key, cause)
  protocol.reject(cause)
}
