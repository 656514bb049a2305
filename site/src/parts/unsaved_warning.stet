// The warning that's on every screen while a reload would lose the latest edit.
import browser
import icons { Icon }
import ../register

// `router.ask_before_leaving` won't do here. It asks at each link too, and those lose nothing.
fn ask_before_unloading() { window.on_beforeunload(event => event.prevent_default()) }

pub view UnsavedWarning() {
  <div class="alert danger unsaved" role="alert" on.mount={ask_before_unloading()}>
    <p>
      <strong>"Your changes couldn't be saved on this device."</strong>
      " The latest edit isn't saved anywhere, so reloading or closing the page would lose it."
    </p>
    <button on.click={register.save_file()}>
      <Icon name={icons.download}/>"Save it to a file"
    </button>
  </div>
}
