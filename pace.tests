test "the bar starts just under the best gain, and never rises again" {
  var pace = Pace()
  expect pace.start_round(800, 0) == :sweep and pace.bar == 700
  expect pace.start_round(80, 0) == :sweep and pace.bar == 70
  expect pace.start_round(800, 0) == :sweep and pace.bar == 62
}

test "the bar is halved once it's under a millionth of the total" {
  var pace = Pace()
  expect pace.start_round(800, 800_000_000) == :sweep and pace.bar == 700
  expect pace.start_round(800, 800_000_000) == :sweep and pace.bar == 350
}

test "every eighth knock-on in a row starts a chase" {
  var pace = Pace()
  methods = List.filled_by(17, _ => pace.start_round(100, 0))
  expect methods.count(method => method is :chase) == 2
  expect methods[8] == :chase and methods[16] == :chase
}
