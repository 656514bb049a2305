// The series as a whole: its title, its languages and its file.
import icons { Icon }
import router
import unicode
import uploads
import widgets/dialog
import widgets/toasts
import ../forms/editor
import ../forms/language_form { LanguageForm, NewSeriesForm, blank_language }
import ../parts/buttons { AddButton, EditButton }
import ../parts/marks { FormWord }
import ../register
import ../rules/series { Language, LanguageId, Series }
import ../rules/series_file

pub view Settings() {
  var editing: Language? = none
  var is_starting_over = false
  var offered: Series? = none
  var typed_title: Text? = none

  task ask_before_leaving {
    run while @typed_title is not none

    await router.ask_before_leaving(editor.discard_question)
  }

  action open_file(file: File) {
    queue if running

    text = await Files.read_text(file) else ""
    @offered = series_file.read(text) catch problem {
      toasts.show(
        "{Files.name(file)} can't be opened. {problem.reason}",
        kind: :error,
        duration: 10s,
      )
      return
    }
  }

  <header>
    <hgroup>
      <h1>"Series"</h1>
      <p>"Everything is kept in this browser, and nothing is sent anywhere."</p>
    </hgroup>
  </header>
  <div class="settings">
    <label>
      "Title of the series"
      <input
        value={@typed_title else register.series.title}
        on.input={@typed_title = if value == register.series.title { none } else { value }}
        on.change={
          @typed_title = none
          register.attempt(:retitle(unicode.trim(value)), "The series wasn't renamed.")
        }
      />
    </label>
    <section>
      <header>
        <h2>"Languages"</h2>
        <AddButton on.click={@editing = blank_language(LanguageId(register.new_id()))}>
          "Add language"
        </AddButton>
      </header>
      <ul class="list languages">
        for language in register.series.languages {
          <LanguageRow language={language} on.open={@editing = language}/>
        }
      </ul>
    </section>
    <section>
      <h2>"Share it, or keep a copy"</h2>
      <p class="muted">
        "The file holds the whole register, with its secrets. Opening one replaces what's here."
      </p>
      <div class="row">
        <button class="primary" on.click={register.save_file()}>
          <Icon name={icons.download}/>"Save to a file"
        </button>
        <uploads.FileButton
          accept=".json"
          multiple={false}
          on.files={for file in value { open_file(file) }}
        >
          <Icon name={icons.folder_open}/>"Open a file"
        </uploads.FileButton>
      </div>
    </section>
    <section>
      <h2>"Start over"</h2>
      <div class="row">
        <button on.click={@is_starting_over = true}>"Start a new series"</button>
        <button on.click={@offered = register.sample_series}>"Open the sample"</button>
      </div>
    </section>
  </div>
  if @editing is some(language) {
    <LanguageForm key={language.id} language={language} on.close={@editing = none}/>
  }
  if @is_starting_over { <NewSeriesForm on.close={@is_starting_over = false}/> }
  if @offered is some(other) { <OpenQuestion other={other} on.close={@offered = none}/> }
}

// `dialog.confirm` won't do here. It drops its question when the file field is replaced.
view OpenQuestion(other: Series, on.close) {
  fn open() {
    register.attempt(:replace_all(other), "It can't be opened.")
    on.close()
  }

  <dialog.AlertDialog class="confirm" aria-label="Open {other.title}?" on.close={on.close()}>
    <h2>"Open {other.title}?"</h2>
    <p>"It replaces {register.series.title} in this browser."</p>
    <div class="confirm-buttons">
      <button on.click={on.close()}>"Cancel"</button>
      <button class="primary" on.click={open()}>"Open it"</button>
    </div>
  </dialog.AlertDialog>
}

view LanguageRow(language: Language, on.open) {
  live rule_count = register.series.rules.count(rule => rule.language == language.id)

  <li>
    <div>
      {language.name} <small>{@rule_count.with_noun("turning point", "turning points")}</small>
    </div>
    <span class="forms">
      for form in language.forms { <FormWord word={form.word} tone={form.tone}/> }
    </span>
    <EditButton what={language.name} on.click={on.open()}/>
  </li>
}
