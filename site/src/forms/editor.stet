// The dialog that every form is drawn in, which saves it, removes its entry or says why it can't.
import icons { Icon }
import page
import router
import widgets/dialog
import ../register
import ../rules/edits { Edit }
import ../rules/words

pub const discard_question = "Discard your changes?"

// The router doesn't ask before a move that code makes, so such code looks for a form first.
pub fn is_open() -> Bool { page.rect("dialog.editor") is not none }

// `change` saves the form. `removal` removes its entry, and is none while that's new. `mistake`
// is for a field that can't be read, and is shown in place of saving.
pub view Editor(
  noun: Str,
  change: Edit,
  removal: Edit?,
  is_changed: Bool,
  mistake: Str? = none,
  heading: Str? = none,
  on.close,
  children: view(),
) {
  var problem: Text? = none
  var known_entry = edits.as_stored(register.series, change)

  live title = heading else if removal is none { "New {noun}" } else { "Edit {noun}" }

  fn make(wanted: Edit) {
    register.make(wanted) catch fault {
      @problem = fault.message
      return
    }

    on.close()
  }

  // A form saves its whole entry, so it would undo whatever another tab has done to that.
  fn save() {
    entry = edits.as_stored(register.series, change)
    if entry == @known_entry { return make(change) }
    @problem = "Another tab has {if entry is none { "removed" } else { "changed" }} this {noun} since you opened it. Save again to keep your version."
    @known_entry = entry
  }

  action remove(wanted: Edit) {
    skip if running

    after = edits.applied(register.series, wanted) catch fault {
      @problem = "This {noun} can't be removed yet. {fault.message}"
      return
    }

    is_alone = wanted is :remove_rule(_) | :remove_line(_)
    if not is_alone and words.losses(register.series, after) is some(losses) {
      is_sure = await dialog.confirm(
        "Remove this {noun}?",
        detail: "That also removes {losses}.",
        accept: "Remove it all",
        is_destructive: true,
      )
      if not is_sure { return }
    }

    make(wanted)
  }

  task ask_before_leaving {
    run while is_changed

    await router.ask_before_leaving(discard_question)
  }

  // Escape or a stray click mustn't lose a form that's half filled.
  action dismiss() {
    skip if running

    if not is_changed
        or await dialog.confirm(discard_question, accept: "Discard", decline: "Keep editing") {
      await on.close()
    }
  }

  <dialog.Dialog class="editor" aria-label={@title} on.close={dismiss()}>
    <form
      on.submit={if mistake is some(message) { @problem = message } else { save() }}
      on.input={@problem = none}
    >
      <h2>{@title}</h2>
      children()
      if @problem is some(message) { <p class="alert danger" role="alert">{message}</p> }
      <footer>
        if removal is some(wanted) {
          <button type="button" class="ghost danger" on.click={remove(wanted)}>"Remove"</button>
        }
        <button type="button" on.click={on.close()}>"Cancel"</button>
        <button class="primary">"Save"</button>
      </footer>
    </form>
  </dialog.Dialog>
}

// The buttons of a form's list of rows, such as a group's members.
pub view AddRow(children: view(), ...button) {
  <button type="button" class="small add-row" ...><Icon name={icons.plus}/>children()</button>
}

pub view RemoveRow(...button) {
  <button type="button" class="icon ghost" ...><Icon name={icons.x}/></button>
}
