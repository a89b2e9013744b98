// Two ends drawn face to face, from above and from the front, with each mismatch measured.
import ../../share/design { End, Millimeters }
import ../../share/joint { Joint }
import ../../share/standard { max_rail_step, max_track_offset }
import ../../share/track_pairing { Pairing }
import ./progress { joint_fit_words }
import ./track_plan { as_float }

const plan_top = 44
const track_pitch = 48

// The west module is drawn from x = 0 to 190, and the east one from 290 to 480.
pub view JointDrawing(joint: Joint, west_name: Str, east_name: Str) {
  live back_to_front = joint.pairings().reversed()
  live plan_height = track_pitch * max(1, @back_to_front.size) + 16
  live plan_bottom = plan_top + @plan_height
  live has_tracks = not @back_to_front.is_empty()

  <figure class="joint">
    <div class="names"><b>{west_name}</b><b>{east_name}</b></div>
    <svg
      viewBox="0 24 480 {@plan_bottom + if @has_tracks { 76 } else { -20 }}"
      role="img"
      aria-label="{west_name} meets {east_name}. {joint_fit_words(joint)}."
    >
      <text class="caption" x="240" y="36">"From above, in mm from the front edge"</text>
      for x in [0, 290] {
        <rect class="deck" x={x} y={plan_top} width="190" height={@plan_height}/>
      }
      for i, pairing in @back_to_front key i {
        <g transform="translate(0 {plan_top + 32 + track_pitch * i})">
          <PairingRow pairing={pairing}/>
        </g>
      }
      if @has_tracks {
        <g transform="translate(0 {@plan_bottom + 24})"><RailHeights joint={joint}/></g>
      } else {
        <text class="caption" x="240" y={plan_top + 36}>"No tracks"</text>
      }
    </svg>
    <figcaption>
      "Tracks may miss by {max_track_offset} mm, and rail heights by {max_rail_step} mm. Mismatches are enlarged."
    </figcaption>
  </figure>
}

// How far to raise one side, and lower the other, for a small difference to show.
fn enlarged(difference: Millimeters) -> F64 { (as_float(difference) * 2.0).clamp(-10.0, 10.0) }

view PairingRow(pairing: Pairing) {
  match pairing {
    :pair(west, east) => {
      lift = enlarged(west - east)
      <Track is_west={true} position={west} lift={lift}/>
      <Track is_west={false} position={east} lift={-lift}/>
      <Gap
        lift={lift}
        fits={pairing.fits()}
        label={if west == east { "In line" } else { "{(west - east).abs()} mm" }}
      />
    }
    :west_only(position) | :east_only(position) => {
      <Track is_west={pairing is :west_only(_)} position={position} lift={0.0}/>
      <Gap lift={0.0} fits={false} label="No mate"/>
    }
  }
}

view Track(is_west: Bool, position: Millimeters, lift: F64) {
  live start = if is_west { 50 } else { 290 }

  <g class="track" transform="translate(0 {(0.0 - lift).to_fixed(1)})">
    <path class="ties" d="M{@start + 3} 0 h137"/>
    <path class="rails" d="M{@start} -7 h140 M{@start} 7 h140"/>
    <text x={if is_west { 25 } else { 455 }} y="4">
      "{position}"
    </text>
  </g>
}

// The measurement between the two ends. Its lines lead to the level of each.
view Gap(lift: F64, fits: Bool, label: Str) {
  <g class="gap" class.is-approved={fits} class.misfit={not fits}>
    <path d="M190 {-lift} H240 V{lift} H290"/>
    <rect x="207" y="-11" width="66" height="22" rx="4"/>
    <text x="240" y="4">{label}</text>
  </g>
}

view RailHeights(joint: Joint) {
  live lift = match (joint.west.rail_height, joint.east.rail_height) {
    (some(west), some(east)) => enlarged((west - east) * 3)
    else => 0.0
  }

  <text class="caption" x="240" y="0">"From the front: rail height above the end plate"</text>
  <RailProfile end={joint.west} x={0} lift={@lift}/>
  <RailProfile end={joint.east} x={290} lift={-@lift}/>
  if joint.rail_step() is some(step) {
    <g transform="translate(0 24)">
      <Gap
        lift={@lift}
        fits={step <= max_rail_step}
        label={if step == 0 { "Level" } else { "{step} mm" }}
      />
    </g>
  }
}

view RailProfile(end: End, x: Int, lift: F64) {
  height = end.rail_height else return

  <g class="profile" transform="translate({x} 0)">
    <rect class="roadbed" y={28.0 - lift} width="190" height={16.0 + lift}/>
    <rect class="rail" y={24.0 - lift} width="190" height="4"/>
    <rect class="deck" y="44" width="190" height="28"/>
    <text x="95" y="62">"{height}"</text>
  </g>
}
