// Fields that more than one form uses.
import /site/src/rules/draft { Bounds, LeastChoice, MostChoice }

// A select whose options are values of any type. It shows a prompt until one has been chosen.
pub view Choice<T: Copy + Equal + Owned>(
  label: Str,
  items: [T],
  describe: fn(T) -> Text,
  edit chosen: T?,
) {
  live position = items.find_where(item => @chosen == item)

  <label>
    {label}
    <select value={@position} on.change={@chosen = items.get(value else -1)}>
      <option value="">"Choose…"</option>
      for index, item in items key index {
        <option value={index}>{describe(item)}</option>
      }
    </select>
  </label>
}

pub view BoundsFields(edit bounds: Bounds) {
  <div class="field-pair">
    <div class="bound">
      <label>
        "Fewest"
        <select value={edit @bounds.least}>
          for choice in LeastChoice.all {
            <option value={choice.name}>{choice.label}</option>
          }
        </select>
      </label>
      if @bounds.least == :number {
        <input
          aria-label="Fewest, as a number"
          inputmode="numeric"
          value={edit @bounds.least_number}
        />
      }
    </div>
    <div class="bound">
      <label>
        "Most"
        <select value={edit @bounds.most}>
          for choice in MostChoice.all {
            <option value={choice.name}>{choice.label}</option>
          }
        </select>
      </label>
      if @bounds.most == :number {
        <input aria-label="Most, as a number" inputmode="numeric" value={edit @bounds.most_number}/>
      }
    </div>
  </div>
}
