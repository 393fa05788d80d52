// Fields that several forms share.
import ../rules/weighing { Scale }

pub view ScaleField(label: Str, edit scale: Scale) {
  <label>
    {label}
    <select value={edit @scale}>
      for choice in Scale.all {
        <option value={choice.name}>"{choice.show(choice.step)} ct"</option>
      }
    </select>
  </label>
}

pub view Problem(message: Text?) {
  if message is some(text) { <p class="alert danger" role="alert">{text}</p> }
}
