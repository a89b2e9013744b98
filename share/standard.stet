// What the club accepts.
import ./design { Design, End, Millimeters, Radius, Wiring }

pub const min_radius = 750
pub const lowest_rail: Millimeters = 7.0
pub const highest_rail: Millimeters = 9.0
pub const usual_rail: Millimeters = 8.0
pub const thinnest_bus = 14

// How far two ends that meet may be from matching.
pub const max_track_offset: Millimeters = 1.0
pub const max_rail_step: Millimeters = 0.5

// A plain double-track module, which a new form starts from.
pub fn usual_design(name: Str) -> Design {
  end = End { tracks: [100, 150], rail_height: usual_rail }
  wiring = Wiring { control: :dcc, bus_gauge: 14, connector: :powerpole, note: "" }
  Design { name, length: 1200, tightest_curve: none, wiring, west: end, east: end }
}

// Each of these gives a sentence if the value isn't accepted.

pub fn curve_fault(tightest_curve: Radius?) -> Text? {
  radius = try tightest_curve
  if radius >= min_radius { return none }
  "The {radius} mm curve is tighter than the club's {min_radius} mm."
}

pub fn rail_fault(side: Str, end: End) -> Text? {
  height = try end.rail_height
  if lowest_rail <= height <= highest_rail { return none }
  "The {side} rails are {height} mm high, outside {lowest_rail} to {highest_rail} mm."
}

pub fn control_fault(wiring: Wiring) -> Text? {
  if wiring.control is not :dc { return none }
  "The layout runs on DCC, and this is wired for DC only."
}

pub fn bus_fault(wiring: Wiring) -> Text? {
  if wiring.bus_gauge <= thinnest_bus { return none }
  "The {wiring.bus_gauge} AWG bus is thinner than the club's {thinnest_bus} AWG."
}

pub fn connector_fault(wiring: Wiring) -> Text? {
  if wiring.connector is :powerpole { return none }
  "{wiring.connector.title} connectors don't plug into the club's Powerpoles."
}
