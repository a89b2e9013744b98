// Two ends that meet, and how far they are from matching.
import ./design { End, Millimeters, TrackPosition, max_tracks }

pub const max_track_offset: Millimeters = 1.0
pub const max_rail_step: Millimeters = 0.5

// `west` is the end that lies west of the joint, so it's that module's east end.
pub data Joint { west: End, east: End }

// What happens to a track at a joint.
pub data Crossing =
  | pair(west: TrackPosition, east: TrackPosition)
  | west_only(TrackPosition)
  | east_only(TrackPosition)

// This is none if either end is blank.
pub fn Joint.rail_step(self) -> Millimeters? {
  (try @west.rail_height - try @east.rail_height).abs()
}

pub fn Joint.is_uneven(self) -> Bool { @rail_step() is some(step) and step > max_rail_step }

// No train runs off this joint, whichever way it's going. The figures are written out again, so
// that a slip in the constants above is caught.
pub spec fn Joint.is_safe(self) -> Bool {
  (every here in @west.tracks {
    any there in @east.tracks { -1.0 <= here - there <= 1.0 }
  })
    and (every here in @east.tracks {
      any there in @west.tracks { -1.0 <= here - there <= 1.0 }
    })
    and (@west.tracks.is_empty()
      or (@west.rail_height is some(here)
        and @east.rail_height is some(there)
        and -0.5 <= here - there <= 0.5))
}

pub fn Joint.fits(self) -> Bool {
  claim result == @is_safe()
  claim if @west == @east { result }
  claim if @west.tracks.is_empty() or @east.tracks.is_empty() {
    result == (@west.tracks == @east.tracks)
  }

  not @is_uneven() and @west.tracks.size == @east.tracks.size and every i in 0..@west.tracks.size {
    (@west.tracks[i] - @east.tracks[i]).abs() <= max_track_offset
  }
}

// From front to back. Two tracks that meet are always a pair, and no other pair reaches across
// them.
pub fn Joint.crossings(self) -> List<Crossing> {
  claim result.all(crossing => crossing.fits()) == line_up(@west.tracks, @east.tracks)

  // Two tracks that meet are shown as a pair, whatever the others do.
  claim pairs_all_mates(result, @west.tracks, @east.tracks)

  pair_around_mates(@west.tracks, @east.tracks)
}

// allow(deep-input): an end has at most four tracks.
fn pair_around_mates(west: [TrackPosition], east: [TrackPosition]) -> List<Crossing> {
  require west.size <= max_tracks and east.size <= max_tracks
  proved require are_apart(west) and are_apart(east)
  claim terminates
  claim result.all(crossing => crossing.fits()) == line_up(west, east)
  claim pairs_all_mates(result, west, east)

  i = west.find_where(here => east.any(there => meet(here, there))) else return pair_up(west, east)
  j = east.find_where(there => meet(west[i], there)) else panic("it was just found")
  pair_up(west[..i], east[..j])
    + [Crossing.pair(west[i], east[j])]
    + pair_around_mates(west[i + 1..], east[j + 1..])
}

fn meet(west: TrackPosition, east: TrackPosition) -> Bool { Crossing.pair(west, east).fits() }

spec fn are_apart(tracks: [TrackPosition]) -> Bool {
  every i in 0..tracks.size {
    every j in 0..i { tracks[i] - tracks[j] >= 30 }
  }
}

spec fn pairs_all_mates(
  crossings: [Crossing],
  west: [TrackPosition],
  east: [TrackPosition],
) -> Bool {
  every here in west {
    every there in east {
      if -1.0 <= here - there <= 1.0 { crossings.has(:pair(here, there)) }
    }
  }
}

spec fn line_up(west: [TrackPosition], east: [TrackPosition]) -> Bool {
  west.size == east.size and every i in 0..west.size { -1.0 <= west[i] - east[i] <= 1.0 }
}

// Pairs the tracks from front to back. If one end has more, those that are left over are chosen so
// that the rest line up best.
// allow(deep-input): an end has at most four tracks.
pub fn pair_up(west: [TrackPosition], east: [TrackPosition]) -> List<Crossing> {
  require west.size <= max_tracks and east.size <= max_tracks
  claim terminates
  claim result.all(crossing => crossing.fits()) == line_up(west, east)

  if east.is_empty() { return west.map(track => Crossing.west_only(track)) }
  if west.is_empty() { return east.map(track => Crossing.east_only(track)) }

  paired = [Crossing.pair(west[0], east[0])] + pair_up(west[1..], east[1..])
  if west.size == east.size { return paired }

  skipped = if west.size > east.size {
    [Crossing.west_only(west[0])] + pair_up(west[1..], east)
  } else {
    [Crossing.east_only(east[0])] + pair_up(west, east[1..])
  }

  if total_offset(skipped) < total_offset(paired) { skipped } else { paired }
}

fn total_offset(crossings: [Crossing]) -> Millimeters { crossings.sum(it => it.offset() else 0) }

// This is none for a track that has nothing to meet.
pub fn Crossing.offset(self) -> Millimeters? {
  if self is :pair(west, east) { (west - east).abs() } else { none }
}

pub fn Crossing.fits(self) -> Bool { @offset() is some(offset) and offset <= max_track_offset }

// A sentence for each mismatch that's out of tolerance.
pub fn Joint.faults(self) -> List<Text> {
  claim result.is_empty() == @fits()

  prove @fits() == (line_up(@west.tracks, @east.tracks) and not @is_uneven())
  var found = @crossings().filter(it => not it.fits()).map(it => it.description())
  if @is_uneven() and @rail_step() is some(step) {
    found.push("The rail heights differ by {step} mm.")
  }

  found
}

fn Crossing.description(self) -> Text {
  match self {
    :pair(west, east) => "The tracks at {west} and {east} mm miss by {(west - east).abs()} mm."
    :west_only(track) | :east_only(track) => "The track at {track} mm has nothing to meet."
  }
}
