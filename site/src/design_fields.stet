// The fields for a module, with its joints drawn as they're typed.
import editing { Draft }
import ../../share/design { Connector, Control, Design, End, Wiring, max_tracks }
import ../../share/joint { Joint }
import ../../share/standard { highest_rail, lowest_rail, min_radius, thinnest_bus, usual_rail }
import ../../share/subject { Module, Subject }
import ./facts { Faults }
import ./joint_drawing { JointDrawing }
import ./layout { Field }

pub view DesignFields(edit draft: Draft<Design>, west_neighbor: Module?, east_neighbor: Module?) {
  <div class="pairs">
    <div class="card stack">
      <h2>"The module"</h2>
      <Field label="Name" value={edit @draft.name} required/>
      <Field label="Length (mm)" inputmode="numeric" value={edit @draft.length} required/>
      <Field
        label="Tightest curve's radius (mm)"
        inputmode="numeric"
        placeholder="Blank if it's all straight"
        value={edit @draft.tightest_curve}
      />
      <small class="muted">"The club needs curves of {min_radius} mm or wider."</small>
      if standard.curve_fault(@draft.tightest_curve.value()) is some(fault) {
        <Faults faults={[fault]}/>
      }
    </div>
    <WiringFields wiring={edit @draft.wiring}/>
    <EndFields end={edit @draft.west} is_west={true} neighbor={west_neighbor}/>
    <EndFields end={edit @draft.east} is_west={false} neighbor={east_neighbor}/>
  </div>
}

view WiringFields(edit wiring: Draft<Wiring>) {
  <div class="card stack">
    <h2>"Wiring"</h2>
    <div class="fields">
      <label>
        "Control"
        <select value={edit @wiring.control}>
          for control in Control.all key control {
            <option value={control.name}>{control.title}</option>
          }
        </select>
      </label>
      <Field label="Track bus (AWG)" inputmode="numeric" value={edit @wiring.bus_gauge} required/>
      <label>
        "Connectors"
        <select value={edit @wiring.connector}>
          for connector in Connector.all key connector {
            <option value={connector.name}>{connector.title}</option>
          }
        </select>
      </label>
    </div>
    <label>"Notes for the inspector" <textarea value={edit @wiring.note}></textarea></label>
    <small class="muted">
      "The club needs DCC, Powerpoles, and a bus of {thinnest_bus} AWG or thicker."
    </small>
    if @wiring.value() is some(typed) { <Faults faults={Subject.wiring(typed).faults()}/> }
  </div>
}

view EndFields(edit end: Draft<End>, is_west: Bool, neighbor: Module?) {
  live side = if is_west { "West" } else { "East" }
  live side_name = @side.lower_ascii()

  // The last track can go by the button, by a restored draft or by an edit that's saved elsewhere.
  task drop_height_with_last_track {
    restart on @end.tracks.is_empty(), @end.rail_height.is_on()

    if @end.tracks.is_empty() and @end.rail_height.is_on() { @end.rail_height.switch(false) }
  }

  fn add_track() {
    if @end.tracks.is_empty() {
      @end.rail_height.switch(true)
      if @end.rail_height.text().is_empty() { @end.rail_height.set(usual_rail) }
    }

    behind_last = min(900, (@end.tracks.last()?.value() else 50) + 50)
    @end.tracks.add().set(behind_last)
  }

  <div class="card stack">
    <h2>"{@side} end"</h2>
    <small class="muted">
      "Measure each track's center line from the front edge, nearest first. Rails should top out {lowest_rail} to {highest_rail} mm above the end plate."
    </small>
    <div class="fields">
      for i in 0..@end.tracks.size {
        <Field
          label="{@side} track {i + 1} (mm)"
          inputmode="decimal"
          value={edit @end.tracks[i]}
          required
        />
      }
      if not @end.tracks.is_empty() {
        <Field
          label="{@side} rail height (mm)"
          inputmode="decimal"
          value={edit @end.rail_height}
          required
        />
      }
    </div>
    <div class="row">
      <button
        type="button"
        class="small"
        disabled={@end.tracks.size >= max_tracks}
        on.click={add_track()}
      >
        "Add {@side_name} track"
      </button>
      <button
        type="button"
        class="small ghost"
        disabled={@end.tracks.is_empty()}
        on.click={_ = @end.tracks.pop()}
      >
        "Remove last {@side_name} track"
      </button>
    </div>
    if @end.value() is some(typed) {
      if standard.rail_fault(@side_name, typed) is some(fault) { <Faults faults={[fault]}/> }
      if neighbor is some(other) {
        <JointPreview typed={typed} is_west={is_west} other={other.design}/>
      }
    }
  </div>
}

view JointPreview(typed: End, is_west: Bool, other: Design) {
  if is_west {
    <JointDrawing
      joint={Joint { west: other.east, east: typed }}
      west_name={other.name}
      east_name="Your module"
    />
  } else {
    <JointDrawing
      joint={Joint { west: typed, east: other.west }}
      west_name="Your module"
      east_name={other.name}
    />
  }
}
