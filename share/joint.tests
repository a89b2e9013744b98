import ./design { TrackPosition, Tracks }

fn joint(west: Tracks, east: Tracks, east_height: Millimeters = 8) -> Joint {
  Joint {
    west: End { tracks: west, rail_height: if west.is_empty() { none } else { 8 } },
    east: End { tracks: east, rail_height: if east.is_empty() { none } else { east_height } },
  }
}

test "a joint fits up to the tolerances, and not a tenth beyond" {
  expect joint([100, 150], [101, 149], east_height: each(7.5, 8.5)).fits()
  expect joint([100, 150], [100, 151.1]).faults()
    == ["The tracks at 150.0 and 151.1 mm miss by 1.1 mm."]
  expect joint([100], [100], east_height: each(7.4, 8.6)).faults()
    == ["The rail heights differ by 0.6 mm."]
}

test "the track that's left over is the one that lines up worst" {
  expect joint([50, 100, 150], [102, 150]).pairings()
    == [:west_only(50), :pair(100, 102), :pair(150, 150)]
  expect joint([100, 200], [100, 150, 200]).pairings()
    == [:pair(100, 100), :east_only(150), :pair(200, 200)]
  expect joint([], [100]).faults() == ["The track at 100.0 mm has nothing to meet."]
}

// Each track is within 1.2 mm of a multiple of 50, so that many pairs are near the tolerance.
type Nudge = Int where -12 <= it <= 12

fn nudged_tracks(nudges: [Nudge?]) -> Tracks {
  var tracks = List<TrackPosition>()
  for i, nudge in nudges {
    if nudge is some(tenths) { tracks.push(Millimeters.units(500 * (i + 1) + tenths)) }
  }

  tracks
}

test "every track is drawn once, and a joint has faults exactly when it doesn't fit" (
  west: [Nudge?; 4],
  east: [Nudge?; 4],
  step: Nudge,
) {
  tried = joint(nudged_tracks(west), nudged_tracks(east), Millimeters.units(80 + step))
  expect tried.faults().is_empty() == tried.fits()
  expect tried.pairings().count(it => it is not :east_only(_)) == tried.west.tracks.size
  expect tried.pairings().count(it => it is not :west_only(_)) == tried.east.tracks.size
}

test "tracks are drawn in order, and are only left over if nothing between two that meet is free" (
  west: [Nudge?; 4],
  east: [Nudge?; 4],
) {
  tried = joint(nudged_tracks(west), nudged_tracks(east))
  var wests = List<TrackPosition>(), easts = List<TrackPosition>()
  var is_west_over = false, is_east_over = false
  for pairing in tried.pairings() {
    if pairing is :pair(track, _) | :west_only(track) { wests.push(track) }
    if pairing is :pair(_, track) | :east_only(track) { easts.push(track) }
    is_west_over = pairing is :west_only(_) or (is_west_over and not pairing.fits())
    is_east_over = pairing is :east_only(_) or (is_east_over and not pairing.fits())
    expect not (is_west_over and is_east_over)
  }

  expect wests == tried.west.tracks and easts == tried.east.tracks
}
