// Which track at a west end goes with which at an east end. The two ends may face each other at a
// joint, or be one module's own, and those are paired differently.
import ./design { Design, Millimeters, TrackPosition, max_tracks }
import ./standard { max_track_offset }

// A track from each end, or one that's left over.
pub data Pairing =
  | pair(west: TrackPosition, east: TrackPosition)
  | west_only(TrackPosition)
  | east_only(TrackPosition)

// This is none for a track that has nothing to meet.
pub fn Pairing.offset(self) -> Millimeters? {
  if self is :pair(west, east) { (west - east).abs() } else { none }
}

// Whether a train could cross here, if the two ends met at a joint.
pub fn Pairing.fits(self) -> Bool { @offset() is some(offset) and offset <= max_track_offset }

// Two tracks that meet are always a pair, and no other pair reaches across them. Otherwise a sheet
// would tell their owners to relay a track that's right.
// allow(deep-input): an end has at most four tracks.
pub fn at_joint(west: [TrackPosition], east: [TrackPosition]) -> List<Pairing> {
  require west.size <= max_tracks and east.size <= max_tracks
  proved require are_apart(west) and are_apart(east)
  claim terminates
  claim result.all(pairing => pairing.fits()) == line_up(west, east)
  claim pairs_all_mates(result, west, east)

  i = west.find_where(here => east.any(there => meet(here, there))) else return in_order(west, east)
  j = east.find_where(there => meet(west[i], there)) else panic("it was just found")
  in_order(west[..i], east[..j])
    + [Pairing.pair(west[i], east[j])]
    + at_joint(west[i + 1..], east[j + 1..])
}

// A module's own ends don't meet, and its tracks may shift on the way through. So tracks at 100 and
// 150 mm run to those at 150 and 200, where `at_joint` would join the two at 150 and leave the
// others with nothing to meet.
pub fn through_module(design: Design) -> List<Pairing> {
  in_order(design.west.tracks, design.east.tracks)
}

// Pairs the tracks from front to back. If one end has more, those that are left over are chosen so
// that the rest line up best.
// allow(deep-input): an end has at most four tracks.
fn in_order(west: [TrackPosition], east: [TrackPosition]) -> List<Pairing> {
  require west.size <= max_tracks and east.size <= max_tracks
  claim terminates
  claim result.all(pairing => pairing.fits()) == line_up(west, east)

  if east.is_empty() { return west.map(track => Pairing.west_only(track)) }
  if west.is_empty() { return east.map(track => Pairing.east_only(track)) }

  paired = [Pairing.pair(west[0], east[0])] + in_order(west[1..], east[1..])
  if west.size == east.size { return paired }

  skipped = if west.size > east.size {
    [Pairing.west_only(west[0])] + in_order(west[1..], east)
  } else {
    [Pairing.east_only(east[0])] + in_order(west, east[1..])
  }

  if total_offset(skipped) < total_offset(paired) { skipped } else { paired }
}

fn meet(west: TrackPosition, east: TrackPosition) -> Bool { Pairing.pair(west, east).fits() }

fn total_offset(pairings: [Pairing]) -> Millimeters { pairings.sum(it => it.offset() else 0) }

spec fn are_apart(tracks: [TrackPosition]) -> Bool {
  every i in 0..tracks.size {
    every j in 0..i { tracks[i] - tracks[j] >= 30 }
  }
}

pub spec fn pairs_all_mates(
  pairings: [Pairing],
  west: [TrackPosition],
  east: [TrackPosition],
) -> Bool {
  every here in west {
    every there in east {
      if -1.0 <= here - there <= 1.0 { pairings.has(:pair(here, there)) }
    }
  }
}

pub spec fn line_up(west: [TrackPosition], east: [TrackPosition]) -> Bool {
  west.size == east.size and every i in 0..west.size { -1.0 <= west[i] - east[i] <= 1.0 }
}
