// Compares the program with a plain model, which is written from README.md. The first test runs
// the real main, and the second only the commands.
import codec
import random
import sha256
import sim
import tasks
import server/scenarios { wait }
import ./commands
import ./main { ask, load_table, noon, with_server }
import ./selector { Selector, Shared }
import ./table_file

type Trunk = a | b | c
type Controller = east | west
type Id = c1 | c2 | c3
type Allowance = Int where 0 <= it <= 3
type OneOrTwo = Int where 1 <= it <= 2
data Who { controller: Controller, id: Id }
data Rule { failures: OneOrTwo, turns: OneOrTwo }

table Number | digits: Str {
  london     | "4420"
  cardiff    | "4429"
  leeds      | "44113"
  paris      | "331"
}

table Outcome | cause: Str | is_failure: Bool {
  unsaid      | ""         | false
  failed      | "41"       | true
  timed_out   | "102"      | true
  busy        | "17"       | false
}

type Action =
  | route(Who, Number)
  | next(Who, Outcome)
  | end(Who, Outcome)
  | load(limits: [Allowance; 3], rules: [Rule?; 3], first: Trunk, goes_on: [Bool; 2])
  | set_blocked(Trunk, Bool)
  | pass_time

type Actions = List<Action> where it.size <= 24

// An offer that hasn't been reported yet.
data Offer { trunk: Trunk, is_trial: Bool, counts: Bool = true }
data ModelCall { entry: Text, list: List<Trunk>, steps: List<Text> = [], offer: Offer? = none }
data ModelGroup { is_blocked: Bool = false, failures: Int = 0, pause_began: Int? = none }

// Time passes in turns of 25 seconds, so an attempt leaves its period of 50 after two. A run's
// requests take 100 ms each, which adds up to less than a turn.
type Model {
  limits: [Allowance; 3] = [2, 1, 1],
  rules: [Rule?; 3] = [Rule { failures: 1, turns: 1 }, Rule { failures: 2, turns: 1 }, none],
  first: Trunk = :a,                  // where the lists begin
  goes_on: [Bool; 2] = [true, true],  // whether the lines for 44 and 4420 end with `+shorter`
  turn: Int = 0,
  attempts: List<(Trunk, Int)> = [],
  calls: Map<Who, ModelCall> = Map(),
  groups: [ModelGroup; 3] = [ModelGroup {}; 3],
  trials_that_worked: Int = 0,
}

data ModelRoute { prefix: Text, list: List<Trunk>, goes_on: Bool }

fn Model.list(self, offsets: [Int]) -> List<Trunk> {
  offsets.map(offset => Trunk.all[(Int(@first) + offset) % 3])
}

// The lists overlap, so a call that goes on meets groups that it has already asked.
fn Model.routes(self) -> List<ModelRoute> {
  [
    ModelRoute { prefix: "4", list: @list([2, 0]), goes_on: true },
    ModelRoute { prefix: "44", list: @list([0, 1]), goes_on: @goes_on[0] },
    ModelRoute { prefix: "4420", list: @list([1]), goes_on: @goes_on[1] },
    ModelRoute { prefix: "4429", list: @list([0, 1, 2]), goes_on: false },
  ]
}

fn names(list: [Trunk], separator: Str) -> Text { list.map(trunk => trunk.name).join(separator) }

fn Model.group_line(self, trunk: Trunk) -> Text {
  line = "group {trunk.name} {@limits[Int(trunk)]} per 50s"
  rule = @rules[Int(trunk)] else return line
  "{line} suspend {rule.failures} for {25 * rule.turns}s"
}

fn Model.table(self) -> List<Text> {
  Trunk.all.map(trunk => @group_line(trunk)) + @routes().map(line => {
    ending = if line.goes_on { " +shorter" } else { "" }
    "route {line.prefix} daily@00:00-24:00 {names(line.list, " ")}{ending}"
  })
}

fn Model.new_call(self, number: Number) -> ModelCall? {
  var entries = List<Text>(), list = List<Trunk>()
  for at, line in reverse @routes() {
    if not number.digits.starts_with(line.prefix) { continue }
    groups = names(line.list, ",")
    entries.push("line={4 + at} prefix={line.prefix} rule=daily@00:00-24:00 groups={groups}")
    for trunk in line.list {
      if not list.has(trunk) { list.push(trunk) }
    }

    if not line.goes_on { break }
  }

  if entries.is_empty() { return none }
  id = codec.hex(sha256.sha256(@table().join("\n"))).first_bytes(8)
  ModelCall { entry: "table={id} {entries.join(" then ")}", list }
}

fn Model.used(self, trunk: Trunk) -> Int {
  @attempts.count(((to, turn)) => to == trunk and @turn - turn < 2)
}

fn Model.state(self, trunk: Trunk) -> Text {
  if @groups[Int(trunk)].is_blocked { return "blocked" }
  if @limits[Int(trunk)] == 0 { return "closed" }
  if @groups[Int(trunk)].pause_began is none { "open" } else { "suspended" }
}

fn Model.overflow_reason(self, trunk: Trunk) -> Text? {
  is_trial_due = @groups[Int(trunk)].pause_began is some(turn)
    and @rules[Int(trunk)] is some(rule)
    and @turn - turn >= rule.turns
  state = @state(trunk)
  if state != "open" and not (state == "suspended" and is_trial_due) { return state }
  if @used(trunk) >= @limits[Int(trunk)] { "window_spent" } else { none }
}

fn Model.next(edit self, who: Who) -> Text {
  var call = @calls.get(who) else return "ERR unknown_call"
  call.offer = none
  while call.offer is none and call.list.get(call.steps.size) is some(trunk) {
    reason = @overflow_reason(trunk)
    call.steps.push("{trunk.name}:{reason else "offered"}")
    if reason is none {
      is_trial = @groups[Int(trunk)].pause_began is not none
      if is_trial { @groups[Int(trunk)].pause_began = @turn }
      @attempts.push((trunk, @turn))
      call.offer = Offer { trunk, is_trial }
    }
  }

  @calls[who] = call
  if call.offer is some(offer) { "TRY {offer.trunk.name}" } else { "REJECT 34 exhausted" }
}

fn Model.void_offers(edit self, trunk: Trunk) {
  for _, edit call in @calls {
    if edit call.offer is some(offer) and offer.trunk == trunk { offer.counts = false }
  }
}

fn Model.restore(edit self, trunk: Trunk) {
  @groups[Int(trunk)] = ModelGroup { is_blocked: @groups[Int(trunk)].is_blocked }
  @void_offers(trunk)
}

fn Model.report(edit self, who: Who, outcome: Outcome) {
  if outcome is :unsaid { return }
  edit call = @calls.get(who) else return
  offer = call.offer.take() else return
  call.steps[call.steps.size - 1] += ":{outcome.cause}"
  if not offer.counts { return }

  edit group = @groups[Int(offer.trunk)]
  group.failures = if outcome.is_failure { group.failures + 1 } else { 0 }
  if offer.is_trial {
    if outcome.is_failure { return }
    @restore(offer.trunk)
    @trials_that_worked += 1
  } else if @rules[Int(offer.trunk)] is some(rule) and group.failures >= rule.failures {
    group.pause_began = @turn
    @void_offers(offer.trunk)
  }
}

fn Model.route(edit self, who: Who, number: Number) -> Text {
  if @calls.has(who) { return "ERR duplicate_call" }
  call = @new_call(number) else return "REJECT 3 no_route"
  @calls[who] = call
  @next(who)
}

fn Model.why(self, who: Who) -> Text {
  call = @calls.get(who) else return "ERR unknown_call"
  "OK {call.entry} local_time=fri@12:00 steps={call.steps.join(",")}"
}

fn Model.status(self, trunk: Trunk) -> Text {
  "OK group={trunk.name} state={@state(trunk)} used={@used(trunk)} limit={@limits[Int(trunk)]} "
    + "failures={@groups[Int(trunk)].failures}"
}

fn Model.out(self) -> Text {
  out = Trunk.all.filter(trunk => @state(trunk) != "open")
  if out.is_empty() { return "OK out=none" }
  "OK out={out.map(trunk => "{trunk.name}:{@state(trunk)}").join(",")}"
}

// Takes the actions on a server and on the model. `send` sends lines in a caller's name.
fn compare_with_model(
  actions: [Action],
  send: fn(Str, Str) -> Text,
  load: fn(Str),
  pass: fn(Duration),
) -> Model {
  var model = Model {}
  load(model.table().join("\n"))
  for action in actions {
    match action {
      :route(who, number) => {
        expect send("ann", "LOOKUP {number.digits} {noon}")
          == "OK {model.new_call(number)?.entry else "no_route"}"
        expect send(who.controller.name, "ROUTE {who.id.name} {number.digits} {noon}")
          == model.route(who, number)
      }
      :next(who, outcome) => {
        model.report(who, outcome)
        expect send(who.controller.name, "NEXT {who.id.name} {outcome.cause}") == model.next(who)
      }
      :end(who, outcome) => {
        expect send(who.controller.name, "END {who.id.name} {outcome.cause}") == "OK"
        model.report(who, outcome)
        model.calls.swap_remove(who)
      }
      :load(limits, rules, first, goes_on) => {
        model = Model { ..model, limits, rules, first, goes_on }
        for at, trunk in Trunk.all {
          if rules[at] is none and model.groups[at].pause_began is not none { model.restore(trunk) }
        }

        load(model.table().join("\n"))
      }
      :set_blocked(trunk, is_blocked) => {
        expect send("ann", "{if is_blocked { "BLOCK" } else { "UNBLOCK" }} {trunk.name}") == "OK"
        model.groups[Int(trunk)].is_blocked = is_blocked
        if not is_blocked { model.restore(trunk) }
      }
      :pass_time => {
        pass(25s)
        model.turn += 1
      }
    }

    for controller in Controller.all {
      for id in Id.all {
        expect send("ann", "WHY {controller.name} {id.name}") == model.why(Who { controller, id })
      }
    }

    expect send("ann", "STATUS a\nSTATUS b\nSTATUS c\nSTATUS")
      == (Trunk.all.map(trunk => model.status(trunk)) + [model.out()]).join("\n")
  }

  model
}

test "the server agrees with a plain model, in its replies and in what staff see" (actions: Actions)
    with scenarios {
  with_server(() => {
    _ = compare_with_model(actions, ask, text => load_table([text]), span => wait(span))
  })
}

fn draw_action(edit rng: random.Rng) -> Action {
  who = Who { controller: Controller.all[rng.below(2)], id: Id.all[rng.below(3)] }
  (outcome, trunk) = (Outcome.all[rng.below(4)], Trunk.all[rng.below(3)])
  match rng.below(40) {
    0 => {
      var limits: [Allowance; 3] = [0; 3], rules: [Rule?; 3] = [none; 3]
      for at in 0..3 {
        limits[at] = min(rng.below(6), 3)
        if rng.below(4) > 0 {
          rules[at] = Rule { failures: 1 + rng.below(2), turns: 1 + rng.below(2) }
        }
      }

      :load(limits, rules, trunk, [rng.below(3) > 0, rng.below(3) > 0])
    }
    1 | 2 => :set_blocked(trunk, rng.below(3) == 0)
    3..=7 => :pass_time
    8..=14 => :next(who, outcome)
    15..=26 => :end(who, outcome)
    else => :route(who, Number.all[rng.below(3)])
  }
}

// A scene is too short to reach many trials, so this leaves out the network.
test "the commands agree with the model through long runs of suspensions and trials" {
  sim.set_max_delay(0ms)
  var rng = random.new(each(1, 2, 3, 4))
  actions = List.filled_by(10_000, _ => draw_action(edit rng))
  empty = table_file.parse_and_measure("")
  with Shared = Selector.new(empty, max_calls: 3, counted_since: MonotonicTime.distant_past()) {
    model = compare_with_model(
      actions,
      commands.run_lines,
      text => _ = Shared.load(table_file.parse_and_measure(text) catch _ { panic("a bad table") }),
      span => _ = tasks.sleep(span),
    )
    expect model.trials_that_worked >= 20
  }
}
