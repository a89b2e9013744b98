// Two ends that meet, and how far they are from matching.
import ./design { End, Millimeters }
import ./standard { max_rail_step, max_track_offset }
import ./track_pairing { Pairing, line_up, pairs_all_mates }

// `west` is the end that lies west of the joint, so it's that module's east end.
pub data Joint { west: End, east: End }

// This is none if either end is blank.
pub fn Joint.rail_step(self) -> Millimeters? {
  (try @west.rail_height - try @east.rail_height).abs()
}

fn Joint.is_uneven(self) -> Bool { @rail_step() is some(step) and step > max_rail_step }

// No train runs off this joint, whichever way it's going. The figures are written out again, so
// that a slip in the constants above is caught.
pub spec fn Joint.is_safe(self) -> Bool {
  (every here in @west.tracks {
    any there in @east.tracks { -1.0 <= here - there <= 1.0 }
  })
    and (every here in @east.tracks {
      any there in @west.tracks { -1.0 <= here - there <= 1.0 }
    })
    and (@west.tracks.is_empty()
      or (@west.rail_height is some(here)
        and @east.rail_height is some(there)
        and -0.5 <= here - there <= 0.5))
}

pub fn Joint.fits(self) -> Bool {
  claim result == @is_safe()
  claim if @west == @east { result }
  claim if @west.tracks.is_empty() or @east.tracks.is_empty() {
    result == (@west.tracks == @east.tracks)
  }

  not @is_uneven() and @west.tracks.size == @east.tracks.size and every i in 0..@west.tracks.size {
    (@west.tracks[i] - @east.tracks[i]).abs() <= max_track_offset
  }
}

// What becomes of each track at this joint, from front to back.
pub fn Joint.pairings(self) -> List<Pairing> {
  claim result.all(pairing => pairing.fits()) == line_up(@west.tracks, @east.tracks)

  // Two tracks that meet are shown as a pair, whatever the others do.
  claim pairs_all_mates(result, @west.tracks, @east.tracks)

  track_pairing.at_joint(@west.tracks, @east.tracks)
}

// A sentence for each mismatch that's out of tolerance.
pub fn Joint.faults(self) -> List<Text> {
  claim result.is_empty() == @fits()

  prove @fits() == (line_up(@west.tracks, @east.tracks) and not @is_uneven())
  var found = @pairings().filter(it => not it.fits()).map(it => fault_words(it))
  if @is_uneven() and @rail_step() is some(step) {
    found.push("The rail heights differ by {step} mm.")
  }

  found
}

fn fault_words(pairing: Pairing) -> Text {
  match pairing {
    :pair(west, east) => "The tracks at {west} and {east} mm miss by {(west - east).abs()} mm."
    :west_only(track) | :east_only(track) => "The track at {track} mm has nothing to meet."
  }
}
