// The buttons that open forms.
import icons { Icon }

pub view AddButton(children: view(), ...button) {
  <button type="button" ...><Icon name={icons.plus}/>children()</button>
}

pub view EditButton(what: Str, ...button) {
  <button type="button" class="icon ghost small" aria-label="Edit {what}" ...>
    <Icon name={icons.pencil}/>
  </button>
}
