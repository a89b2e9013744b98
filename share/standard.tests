test "a curve may be 750 mm or wider, or there may be none" {
  expect curve_fault(750) is none and curve_fault(none) is none
  expect curve_fault(749) == "The 749 mm curve is tighter than the club's 750 mm."
}

test "rails may be 7 to 9 mm high" {
  expect rail_fault("west", End { tracks: [100], rail_height: each(7.0, 9.0) }) is none
  expect rail_fault("west", End { tracks: [100], rail_height: each(6.9, 9.1) }) is not none
}

test "wiring has to run DCC, on a bus of 14 AWG or thicker, with Powerpoles" {
  usual = usual_design("Any").wiring
  expect control_fault(Wiring { ..usual, control: each(:dcc, :switchable) }) is none
  expect control_fault(Wiring { ..usual, control: :dc }) is not none
  expect bus_fault(Wiring { ..usual, bus_gauge: each(12, 14) }) is none
  expect bus_fault(Wiring { ..usual, bus_gauge: 15 }) is not none
  expect connector_fault(usual) is none
  expect connector_fault(Wiring { ..usual, connector: each(:cinch_jones, :screw_terminal) })
    is not none
}
