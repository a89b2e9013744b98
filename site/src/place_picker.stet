// Chooses a new module's place, and says how its ends would fit at each.
import ../../share/ordering { Ends }
import ../../share/pair { Pair }
import ../../share/place { Place }
import ../../share/subject { Module }
import ../../src/boards { Board }
import ./board_parts { lineup_of }
import ./surveys { survey_of }

fn lock_at(board: Board, at: Place) -> Pair? { board.locks.first_where(lock => lock == at.joint()) }

// This is none if the place has gone, or has been locked.
pub fn offered_position(board: Board, at: Place) -> Int? {
  if lock_at(board, at) is not none { return none }
  place.all_in(lineup_of(board)).find(at)
}

// `ends` is none while what's typed for either isn't valid.
pub view PlacePicker(board: Board, chosen: Place, ends: Ends?, on.pick: Place) {
  live lineup = lineup_of(board)
  live places = place.all_in(@lineup)
  live position = offered_position(board, chosen)
  live survey = survey_of(board)

  fn words_for(at: Int) -> Text {
    typed = ends else return place_words(@lineup, at)
    "{place_words(@lineup, at)}: {place_fit_words(@survey.misfits_at(typed, at))}"
  }

  fn pick(at: Int) {
    if @places.get(at) is some(picked) { on.pick(picked) }
  }

  <div class="place-picker">
    <label>
      "Place in the lineup"
      <select value={@position else -1} on.change={pick(value)}>
        if @position is none {
          reason = lock_at(board, chosen)?.locked_words(@lineup) else "The lineup has changed."
          <option value="-1">"{reason} Choose a place again."</option>
        }
        for at, each_place in @places key at {
          if lock_at(board, each_place) is not none { continue }
          <option value={at}>{words_for(at)}</option>
        }
      </select>
    </label>
    <button
      type="button"
      disabled={ends is none}
      on.click={if ends is some(typed) { pick(@survey.best_place(typed)) }}
    >
      "Best place"
    </button>
    // A phone cuts the select's own words short.
    if @position is some(at) { <small class="muted narrow-only">{words_for(at)}</small> }
    if ends is none {
      <small class="muted">"Give valid measurements for both ends to see where they fit."</small>
    }
  </div>
}

fn place_words(lineup: [Module], at: Int) -> Text {
  if lineup.is_empty() { return "The first module" }
  if at == 0 { return "At the west end, before {lineup[at].design.name}" }
  if at == lineup.size { return "At the east end, after {lineup[at - 1].design.name}" }
  "Between {lineup[at - 1].design.name} and {lineup[at].design.name}"
}

// `misfits` is how many of the new module's joints wouldn't fit there.
fn place_fit_words(misfits: Int) -> Text {
  match misfits {
    0 => "fits"
    1 => "1 doesn't fit"
    else => "{misfits} don't fit"
  }
}
