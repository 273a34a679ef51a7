// The requests, and how they're written. README.md describes them.
must not panic

import ./access { Role }
import ./health { CauseCode }
import ./routing { Digits }
import ./time_rule { LocalTime }

pub const max_line_size = 1024

// It has room for what SIP allows in a Call-ID.
pub type CallId = Text where 1 <= it.size <= 256 and it.bytes.all(byte => byte is '!'..='~')

pub type Request =
  | route(CallId, Digits, LocalTime)
  | next(CallId, CauseCode?)
  | end(CallId, CauseCode?)
  | look_up(Digits, LocalTime)
  | why(controller: Text, id: CallId)
  | block(group: Text)
  | unblock(group: Text)
  | status(group: Text)
  | out_of_service

pub fn Request.role(self) -> Role {
  match self {
    :route(_, _, _) | :next(_, _) | :end(_, _) => :controller
    :look_up(_, _) | :why(_, _) | :block(_) | :unblock(_) | :status(_) | :out_of_service => :staff
  }
}

// The reply is ERR and this word.
pub type Mistake = bad_request | bad_call_id | bad_digits | bad_time | bad_cause

pub fn parse(line: Str) -> Request {
  // No number is routed or looked up unless a key was dialed.
  claim if succeeds and result is :route(_, digits, _) | :look_up(digits, _) {
    digits.bytes.any(key => key is '0'..='9' | '*' | '#')
  }

  match line.words().list() {
    ["ROUTE", id, digits, time] => :route(parse_id(id), parse_digits(digits), parse_time(time))
    ["NEXT", id] => :next(parse_id(id), none)
    ["NEXT", id, cause] => :next(parse_id(id), parse_cause(cause))
    ["END", id] => :end(parse_id(id), none)
    ["END", id, cause] => :end(parse_id(id), parse_cause(cause))
    ["LOOKUP", digits, time] => :look_up(parse_digits(digits), parse_time(time))
    ["WHY", controller, id] => :why(controller, parse_id(id))
    ["BLOCK", group] => :block(group)
    ["UNBLOCK", group] => :unblock(group)
    ["STATUS", group] => :status(group)
    ["STATUS"] => :out_of_service
    else => fail Mistake.bad_request
  }
}

fn parse_id(word: Str) -> CallId { CallId.of(word) else fail Mistake.bad_call_id }

fn parse_digits(word: Str) -> Digits { routing.parse_digits(word) else fail Mistake.bad_digits }

fn parse_time(word: Str) -> LocalTime { LocalTime.parse(word) else fail Mistake.bad_time }

fn parse_cause(word: Str) -> CauseCode {
  number = word.bytes.parse_digits(10) else fail Mistake.bad_cause
  CauseCode.of(number) else fail Mistake.bad_cause
}

// Why a call is rejected, with the cause value that ITU-T Q.850 gives it.
pub table Rejection | code: Int {
  no_route          | 3
  exhausted         | 34
  congestion        | 42
}

pub fn reject(rejection: Rejection) -> Text { "REJECT {rejection.code} {rejection.name}" }
