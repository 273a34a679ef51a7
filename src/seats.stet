// Shares out the server's connections, so that a controller that leaks them shuts out nobody else.
must not panic

pub shared port Seats = Seating { admit, release }

// A controller's right to one connection. It's given up however that connection ends.
pub unique type Seat { controller: Text, number: u64 } cleanup Seats.release(controller, number)

pub type Seating {
  connections: Size,                  // how many the server has
  held: Map<Text, Set<u64>> = Map(),  // the seats' numbers, by controller
  taken: Size = 0,
  last_number: u64 = 0,
}
  // One controller holds at most half, rounded up, and all of them leave an eighth for staff.
  claim every _, own in @held { 2 * own.size <= @connections + 1 }
  claim @taken == @held.values().sum(own => own.size) and 8 * @taken <= 7 * @connections

pub fn Seating.new(connections: Size) -> Seating { Seating { connections } }

fn Seating.held_by(self, controller: Str) -> Size { @held.get(controller)?.size else 0 }

pub fn Seating.admit(edit self, controller: Str) -> Seat? {
  spec was = old self

  claim (result is not none)
    == (2 * was.held_by(controller) < @connections and 8 * (was.taken + 1) <= 7 * @connections)
  claim if result is some(seat) {
    seat.controller == controller and @held[controller].has(seat.number)
  }

  // **No lockout.** One controller alone can't keep another from its first connection.
  claim every other: Text {
    if @connections >= 4 and was.held_by(controller) == 0 and was.taken == was.held_by(other) {
      result is not none
    }
  }

  if 2 * @held_by(controller) >= @connections or 8 * (@taken + 1) > 7 * @connections { return none }
  @last_number +%= 1
  if @held.get_or_insert(controller, Set()).add(@last_number) { @taken += 1 }
  Seat { controller, number: @last_number }
}

// It goes by the seat's number, so that a cleanup that runs twice frees only one.
pub fn Seating.release(edit self, controller: Str, number: u64) {
  claim not (@held.get(controller) is some(own) and own.has(number))

  edit own = @held.get(controller) else return
  if own.swap_remove(number) { @taken -= 1 }
}
