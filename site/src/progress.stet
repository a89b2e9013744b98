// How far a module or a joint has come, in the words and colors that every screen uses.
import locale
import ../../share/joint { Joint }
import ../../src/boards { Sheet }
import ../../src/lines { Line, Status }

pub table status_words(status: Status) -> Str {
  :approved         => "Approved"
  :sent_back        => "Sent back"
  :out_of_tolerance => "Out of tolerance"
  :ready            => "Ready to sign"
  :held             => "Not yet"
}

pub table status_tone(status: Status) -> Literal {
  :approved         => "success"
  :sent_back        => "danger"
  :out_of_tolerance => "danger"
  :ready            => "warning"
  :held             => "muted"
}

// One status for a whole module, or for both sides of a joint.
pub fn overall_status(lines: [Line]) -> Status {
  pressing: [Status] = [:sent_back, :out_of_tolerance, :ready, :held]
  pressing.first_where(status => lines.any(line => line.status == status)) else :approved
}

pub fn either(names: [Text]) -> Text { locale.list(names, :disjunction) }

// Everyone that these lines are waiting on, each named once.
pub fn waiting_on(lines: [Line]) -> List<Text> {
  var names = List<Text>()
  for line in lines.filter(it => not it.waiting_on.is_empty()) {
    name = either(line.waiting_on)
    if not names.has(name) { names.push(name) }
  }

  names
}

// The worst thing about a joint, in a word or two.
pub fn joint_fit_words(joint: Joint) -> Text {
  if joint.fits() { return "Fits" }
  if joint.west.tracks.size != joint.east.tracks.size {
    return "Tracks: {joint.west.tracks.size} to {joint.east.tracks.size}"
  }

  unmatched = joint.pairings().count(it => it.offset() is none)
  if unmatched > 0 { return "{unmatched} unmatched" }

  misses = joint.pairings().filter(it => not it.fits()).filter_map(it => it.offset())
  if misses.max() is some(offset) { return "{offset} mm off" }
  step = joint.rail_step() else panic("the tracks line up, so it's the rails that don't fit")
  "{step} mm step"
}

pub view ModuleBadge(sheet: Sheet) {
  if sheet.is_cleared {
    <span class="badge success">"Cleared"</span>
  } else if overall_status(sheet.lines) is :sent_back {
    <span class="badge danger">"Sent back"</span>
  } else {
    <span class="badge warning">
      "{sheet.lines.count(it => it.status is :approved)} of {sheet.lines.size} signed"
    </span>
  }
}
