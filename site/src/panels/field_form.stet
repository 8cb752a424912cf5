// What the farm can supply, and who's staying.
import ../design
import ../rules/choices { Cable, Field, Hookup, Hookups, Pace, Party, Season, party_sizes, pitches }
import ../rules/clock { ticks_a_minute, time_of_day }
import ./heaters { CableMeter }
import ./picker { Option, Picker }
import ./slider { Slider }

const hookup_counts: List<Hookups> = [0, 1, 2, 3, 4, 5]

pub view FieldForm() {
  <Supply/>
  <Visitors/>
}

view Supply() {
  field = design.field

  <div class="picker">
    <label class="slider">
      <span>"Water pipe" <output>"{field.pipe_flow} L/min"</output></span>
      <Slider
        aria-label="Water pipe"
        min="4"
        max="30"
        amount={field.pipe_flow}
        on.set={design.set_pipe_flow(value)}
        on.pointerdown={design.end_slide()}
        on.blur={design.end_slide()}
      />
    </label>
    <small id="bucket-test">
      "Yours is about this if it fills a 10 litre bucket at the field in {(600 + field.pipe_flow / 2) / field.pipe_flow} seconds."
    </small>
  </div>
  <Picker
    name="cable"
    title="Power cable"
    note="The fuse at the farm end"
    options={Cable.all.map(value => Option { value, label: "{value.amps} A" })}
    chosen={field.cable}
    on.pick={design.set_field(Field { ..design.field, cable: value })}
  />
  <Picker
    name="hookups"
    title="Pitches with a hookup"
    options={hookup_counts.map(value => Option<Hookups> { value, label: "{value}" })}
    chosen={field.hookups}
    on.pick={design.set_field(Field { ..design.field, hookups: value })}
  />
  <Picker
    name="hookup"
    title="Each hookup"
    options={Hookup.all.map(value => Option { value, label: "{value.amps} A" })}
    chosen={field.hookup}
    on.pick={design.set_field(Field { ..design.field, hookup: value })}
  />
  <CableMeter/>
}

view Visitors() {
  field = design.field

  <Picker
    name="party"
    title="People on each pitch"
    note="{field.party * pitches} campers in all"
    options={party_sizes.map(value => Option<Party> { value, label: "{value}" })}
    chosen={field.party}
    on.pick={design.set_field(Field { ..design.field, party: value })}
  />
  <Picker
    name="pace"
    title="Morning"
    note="When they come for a shower"
    options={Pace.all.map(value => Option {
      value,
      label: value.label,
      hint: arrival_times(value),
    })}
    chosen={field.pace}
    on.pick={design.set_field(Field { ..design.field, pace: value })}
  />
  <Picker
    name="season"
    title="Season"
    note="How cold the mains run"
    options={Season.all.map(value => Option {
      value,
      label: value.label,
      hint: "{value.mains_degrees} °C",
    })}
    chosen={field.season}
    on.pick={design.set_field(Field { ..design.field, season: value })}
  />
}

fn arrival_times(pace: Pace) -> Text {
  first = pace.start * ticks_a_minute
  "{time_of_day(first)}–{time_of_day(first + pace.minutes * ticks_a_minute)}"
}
