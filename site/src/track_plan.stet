// A schematic of a module from above, with its front edge at the bottom. Only the ends are
// measured, so what's between them is a guess.
import ../../share/design { Design, Millimeters }
import ../../share/track_pairing { Pairing }

// The positions that a drawing spans. Plans that are side by side share one, so their tracks meet.
pub data Depth { front: F64, back: F64 }

pub fn Depth.around(tracks: [Millimeters]) -> Depth {
  Depth {
    front: as_float(tracks.min() else 100) - 30.0,
    back: as_float(tracks.max() else 100) + 30.0,
  }
}

pub fn tracks_of(design: Design) -> List<Millimeters> {
  (design.west.tracks + design.east.tracks).map(track => Millimeters.units(track.units))
}

// How far down a drawing of this height a track is.
pub fn Depth.y(self, track: Millimeters, height: F64) -> F64 {
  (height * (@back - as_float(track)) / (@back - @front) * 10.0).round() / 10.0
}

pub fn as_float(length: Millimeters) -> F64 { F64(length.units) / 10.0 }

pub view TrackPlan(design: Design, depth: Depth) {
  <svg class="track-plan" viewBox="0 0 140 44" preserveAspectRatio="none" aria-hidden="true">
    for i, run in track_pairing.through_module(design) key i {
      <path class="ties" d={path_of(run, depth)}/>
      <path class="rails" d={path_of(run, depth)}/>
    }
  </svg>
}

fn path_of(run: Pairing, depth: Depth) -> Text {
  match run {
    :pair(west, east) => {
      (start, end) = (depth.y(west, 44.0), depth.y(east, 44.0))
      "M0 {start} C70 {start} 70 {end} 140 {end}"
    }
    :west_only(track) => "M0 {depth.y(track, 44.0)} H95 m0 -3 v6"
    :east_only(track) => "M140 {depth.y(track, 44.0)} H45 m0 -3 v6"
  }
}
