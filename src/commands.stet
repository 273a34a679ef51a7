// Carries out a request, and words its reply.
import ./access { Caller }
import ./memory { Memory }
import ./open_calls { CallKey }
import ./protocol { Request }
import ./event_log
import ./selector { Decision, Shared }
import ./staff_replies

pub fn run(caller: Caller, request: Request) -> Text {
  // Only staff can look up a number or read a call, and they're shown what they asked about.
  claim before Shared.look_up(digits, at) {
    caller.role is :staff and request == :look_up(digits, at)
  }

  claim before Shared.find_call(key) {
    caller.role is :staff
      and request is :why(controller, id)
      and key.controller == controller
      and key.id == id
  }

  claim if caller.role is :staff and request is :look_up(_, _) {
    last Shared.look_up returned found
      and if found is some(chain) {
        result == "OK {staff_replies.describe_chain(chain)}"
      } else {
        result == "OK no_route"
      }
  }

  claim if caller.role is :staff and request is :why(_, _) {
    last Shared.find_call returned found
      and if found is some(call) {
        result == "OK {staff_replies.describe_call(call)}"
      } else {
        result == "ERR unknown_call"
      }
  }

  // Only staff can block or unblock a group, and they get OK exactly when it was done.
  claim before Shared.set_blocked(name, is_blocked) {
    caller.role is :staff
      and if is_blocked { request == :block(name) } else { request == :unblock(name) }
  }

  claim if caller.role is :staff and request is :block(_) | :unblock(_) {
    last Shared.set_blocked returned is_known
      and result == (if is_known { "OK" } else { "ERR unknown_group" })
  }

  // Only staff can see how the groups stand, and they're shown that as it is now.
  claim before Shared.status(name, now) {
    caller.role is :staff
      and request == :status(name)
      and last Clock.monotonic returned time
      and now == time
  }

  claim before Shared.out_of_service(now) {
    caller.role is :staff
      and request is :out_of_service
      and last Clock.monotonic returned time
      and now == time
  }

  claim if caller.role is :staff and request is :status(name) {
    last Shared.status returned found
      and if found is some(status) {
        result == "OK {staff_replies.describe_status(name, status)}"
      } else {
        result == "ERR unknown_group"
      }
  }

  claim if caller.role is :staff and request is :out_of_service {
    last Shared.out_of_service returned out and result == "OK out={staff_replies.list_states(out)}"
  }

  // A controller only reaches its own calls, with the digits and time that it sent. Attempts are
  // timed by the steady clock.
  claim before Shared.begin_call(key, digits, at, now, memory) {
    request is :route(id, _, _)
      and request == :route(id, digits, at)
      and is_own(key, caller, id)
      and last Clock.monotonic returned time
      and now == time
      and last Memory.now returned measured
      and memory == measured
  }

  claim before Shared.continue_call(key, cause, now, memory) {
    request is :next(id, sent)
      and cause == sent
      and is_own(key, caller, id)
      and last Clock.monotonic returned time
      and now == time
      and last Memory.now returned measured
      and memory == measured
  }

  claim before Shared.end_call(key, cause, now) {
    request is :end(id, sent)
      and cause == sent
      and is_own(key, caller, id)
      and last Clock.monotonic returned time
      and now == time
  }

  // A request gets one decision, which the reply tells. No other reply offers a group.
  claim Shared.begin_call.calls.size + Shared.continue_call.calls.size <= 1
  claim every Shared.begin_call returned decision { tells(result, decision) }
  claim every Shared.continue_call returned decision { tells(result, decision) }
  claim if result.starts_with("TRY") { Shared.begin_call called or Shared.continue_call called }
  claim if caller.role is :controller {
    match request {
      :route(_, _, _) => Shared.begin_call called
      :next(_, _) => Shared.continue_call called
      :end(_, _) => Shared.end_call called
      :look_up(_, _) | :why(_, _) | :block(_) | :unblock(_) | :status(_) | :out_of_service =>
        result == "ERR denied"
    }
  }

  if caller.role != request.role() { return "ERR denied" }
  match request {
    :route(id, digits, at) => {
      key = own_call(caller, id)
      announce(key, Shared.begin_call(key, digits, at, Clock.monotonic(), Memory.now()))
    }
    :next(id, cause) => {
      key = own_call(caller, id)
      announce(key, Shared.continue_call(key, cause, Clock.monotonic(), Memory.now()))
    }
    :end(id, cause) => {
      reported = Shared.end_call(own_call(caller, id), cause, Clock.monotonic())
      if reported is some(change) { event_log.log_change(change) }
      "OK"
    }
    :look_up(digits, at) => {
      chain = Shared.look_up(digits, at) else return "OK no_route"
      "OK {staff_replies.describe_chain(chain)}"
    }
    :why(controller, id) => {
      call = Shared.find_call(CallKey { controller, id }) else return "ERR unknown_call"
      "OK {staff_replies.describe_call(call)}"
    }
    :block(group) => set_blocked(caller, group, true)
    :unblock(group) => set_blocked(caller, group, false)
    :status(group) => {
      status = Shared.status(group, Clock.monotonic()) else return "ERR unknown_group"
      "OK {staff_replies.describe_status(group, status)}"
    }
    :out_of_service =>
      "OK out={staff_replies.list_states(Shared.out_of_service(Clock.monotonic()))}"
  }
}

fn set_blocked(caller: Caller, group: Str, is_blocked: Bool) -> Text {
  if not Shared.set_blocked(group, is_blocked) { return "ERR unknown_group" }
  event_log.log_block(group, is_blocked, caller.name)
  "OK"
}

spec fn is_own(key: CallKey, caller: Caller, id: Str) -> Bool {
  caller.role is :controller and key.controller == caller.name and key.id == id
}

spec fn tells(reply: Str, decision: Decision) -> Bool {
  match decision {
    :advanced(progress) => {
      if progress.group is some(group) {
        reply.bytes == "TRY ".bytes + group.bytes
      } else {
        reply == "REJECT 34 exhausted"
      }
    }
    :no_route => reply == "REJECT 3 no_route"
    :no_room | :held_back(_, _) => reply == "REJECT 42 congestion"
    :duplicate_call => reply == "ERR duplicate_call"
    :unknown_call => reply == "ERR unknown_call"
  }
}

fn own_call(caller: Caller, id: Str) -> CallKey { CallKey { controller: caller.name, id } }

// Logs a decision, and returns the controller's reply.
fn announce(key: CallKey, decision: Decision) -> Text {
  claim tells(result, decision)

  event_log.log_decision(key, decision)
  if decision.rejection() is some(rejection) { return protocol.reject(rejection) }
  if decision is :advanced(progress) and progress.group is some(group) { return "TRY {group}" }
  if decision is :duplicate_call { "ERR duplicate_call" } else { "ERR unknown_call" }
}
