// A <select> whose options can stand for values of any type.
pub data Option<T> { value: T, label: Text, heading: Text = "" }

pub view Choice<T: Equal + Owned + Copy>(options: [Option<T>], chosen: T, on.choose: T, ...select) {
  live position = options.find_where(option => option.value == chosen) else -1
  live headings = List<Int>.filled_by(options.size, at => at).group_by(at => options[at].heading)

  <select value={@position} on.change={on.choose(options[value].value)} ...>
    for heading, positions in @headings {
      if heading.is_empty() {
        for at in positions { <option value="{at}">{options[at].label}</option> }
      } else {
        <optgroup label={heading}>
          for at in positions { <option value="{at}">{options[at].label}</option> }
        </optgroup>
      }
    }
  </select>
}
