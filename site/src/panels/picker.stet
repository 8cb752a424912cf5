// A row of radio buttons, drawn as tiles.

// One that's ruled out isn't shown as chosen, even if it is.
pub data Option<T> { value: T, label: Text, hint: Text = "", is_ruled_out: Bool = false }

pub view Picker<T: Equal + Owned + Copy>(
  name: HtmlName,
  title: Str,
  options: List<Option<T>>,
  chosen: T,
  on.pick: T,
  note: Str = "",
  is_disabled: Bool = false,
) {
  <fieldset class="picker" disabled={is_disabled}>
    <legend>
      {title} if not note.is_empty() { <small>{note}</small> }
    </legend>
    <div class="tiles">
      for at, option in options key at {
        <Tile name={name} title={title} option={option} chosen={chosen} on.pick={on.pick(value)}/>
      }
    </div>
  </fieldset>
}

// With a `hint_id`, a screen reader gives the hint as the choice's description.
pub view Tile<T: Equal + Owned + Copy>(
  name: HtmlName,
  title: Str,
  option: Option<T>,
  chosen: T,
  on.pick: T,
  hint_id: HtmlName? = none,
) {
  <label class="tile" class.ruled-out={option.is_ruled_out}>
    <input
      type="radio"
      name={name}
      aria-label="{title}: {option.label}"
      aria-describedby={hint_id}
      disabled={option.is_ruled_out}
      checked={option.value == chosen and not option.is_ruled_out}
      on.change={on.pick(option.value)}
    />
    <span>{option.label}</span>
    if not option.hint.is_empty() { <small id={hint_id}>{option.hint}</small> }
  </label>
}
