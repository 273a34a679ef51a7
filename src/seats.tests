import sim
import tasks

fn take_all(controller: Str) -> List<Seat> {
  var seats = List<Seat>()
  while Seats.admit(controller) is some(seat) { seats.push(seat) }
  seats
}

test "one controller gets half of the connections, and all of them leave an eighth"
    with Seats = Seating.new(160) {
  var east = take_all("east")
  west = take_all("west")
  expect (east.size, west.size, take_all("north").size) == (80, 60, 0)
  east.truncate(70)
  expect take_all("north").size == 10
}

test "a connection that panics gives up its seat" with Seats = Seating.new(2) {
  sim.allow_panics(1)
  tasks.isolated(() => {
    _seat = Seats.admit("east")
    if Seats.admit("east") is none { panic("a bug") }
  }) catch tasks.StopReport(_) {}

  expect take_all("east").size == 1
}
