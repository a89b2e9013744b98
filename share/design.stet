// What an owner says about their module. These types take whatever could be built, and
// standard.stet says what the club accepts. A form shows the message that follows each `where`.
import bytes { Bytes }

pub type Millimeters = Decimal(1)

// From the module's front edge to the track's center line.
pub type TrackPosition = Millimeters where 20 <= it <= 900, "Enter a position from 20 to 900 mm."

// From the top of the end plate to the top of the rail.
pub type RailHeight = Millimeters where 0 <= it <= 50, "Enter a height from 0 to 50 mm."

pub type Radius = Int where 100 <= it <= 20_000, "Enter a radius from 100 to 20,000 mm."
pub type Length = Int where 100 <= it <= 10_000, "Enter a length from 100 to 10,000 mm."

pub const max_tracks = 4

pub type Tracks = List<TrackPosition>
  where it.size <= max_tracks and are_spaced(it),
    "List up to 4 tracks from front to back, at least 30 mm apart."

fn are_spaced(tracks: [TrackPosition]) -> Bool {
  every i in 1..tracks.size { tracks[i] - tracks[i - 1] >= 30 }
}

pub data End { tracks: Tracks, rail_height: RailHeight? }
  where tracks.is_empty() == (rail_height is none),
    "Give a rail height for an end that has tracks, and none for one that hasn't."

// This converts the ends in modules and in signatures alike, so a signature that stood still does.
pub End is Bytes {
  version = 2
  fn upgrade(take old: EndV1) -> End {
    End {
      tracks: old.tracks,
      rail_height: if old.tracks.is_empty() { none } else { old.rail_height },
    }
  }
}

// Every end used to be saved with a height.
data EndV1 { tracks: Tracks, rail_height: RailHeight }
pub EndV1 is Bytes

pub table Control | title: Str {
  dcc             | "DCC"
  switchable      | "DCC or DC"
  dc              | "DC only"
}

pub table Connector | title: Str {
  powerpole         | "Powerpole"
  cinch_jones       | "Cinch-Jones"
  screw_terminal    | "Screw terminal"
}

// In AWG, where a smaller number is a thicker wire.
pub type WireGauge = Int where 8 <= it <= 30, "Enter a gauge from 8 to 30."

pub type Note = Text where it.char_count() <= 500, "Keep this to 500 characters."

pub data Wiring { control: Control, bus_gauge: WireGauge, connector: Connector, note: Note }

pub type ModuleName = Text
  where not it.is_blank() and it.char_count() <= 40, "Enter a name of up to 40 characters."

// `tightest_curve` is none if all the track is straight.
pub data Design {
  name: ModuleName,
  length: Length,
  tightest_curve: Radius?,
  wiring: Wiring,
  west: End,
  east: End,
}
