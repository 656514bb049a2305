// The frame of the page: its screens, and the controls that are on all of them.
import icons { Icon }
import router
import site
import widgets/dialog
import widgets/shortcuts { Command }
import widgets/toasts
import widgets/tooltips
import ./forms/editor
import ./parts/choice { Choice, Option }
import ./parts/unsaved_warning { UnsavedWarning }
import ./register
import ./screens/cast { Cast }
import ./screens/guides { Guides }
import ./screens/lookup { Lookup }
import ./screens/scenes { Scenes }
import ./screens/settings { Settings }
import ./screens/subtitles { Subtitles }
import ./screens/timeline { Timeline }

// The screen is in the query string, so the page works in any folder of any static host.
const config = site.Config { base: "./" }

table Screen | label: Str {
  lookup     | "Look up"
  timeline   | "Timeline"
  guides     | "Guides"
  subtitles  | "Subtitles"
  cast       | "Cast"
  scenes     | "Scenes"
  series     | "Series"
}

fn Screen.icon(self) -> icons.Drawing {
  match self {
    :lookup => icons.messages_square
    :timeline => icons.chart_no_axes_gantt
    :guides => icons.book_open_text
    :subtitles => icons.list_checks
    :cast => icons.users
    :scenes => icons.clapperboard
    :series => icons.settings
  }
}

type Step = undo | redo

const commands: List<Command<Step>> = [
  Command { id: :undo, label: "Undo", keys: "mod+z" },
  Command { id: :redo, label: "Redo", keys: "mod+shift+z" },
]

fn take_step(step: Step) {
  match step {
    :undo => register.go_back()
    :redo => register.go_forward()
  }
}

live waiting = register.awaiting_a_look.size

action offer_review() {
  overlap if running

  notice = "{@waiting.with_noun("subtitle needs", "subtitles need")} another look."
  if not await toasts.show_with_button(notice, "Review", kind: :warning) { return }
  if editor.is_open() {
    toasts.show("Finish this form first. The list is under Subtitles.")
  } else {
    router.push("?show=subtitles")
  }
}

live show = Screen.from_name(router.query("show") else "") else :lookup

view Page() {
  var listener = shortcuts.Listener()
  var last_waiting = @waiting

  // An edit on a screen that doesn't list subtitles can still affect them.
  task watch_subtitles {
    restart on @waiting

    if @waiting > @last_waiting and @show is not :timeline | :subtitles { offer_review() }
    @last_waiting = @waiting
  }

  <title>"{@show.label} · Who Calls Whom What"</title>
  <div
    class="shell side"
    on.keydown={if @listener.press(event, commands) is some(step) { take_step(step) }}
  >
    <header>
      <a class="brand" href="?show=lookup"><Icon name={icons.captions}/>"Who Calls Whom What"</a>
      <nav aria-label="Screens">
        for screen in Screen.all {
          <a href="?show={screen.name}" aria-current={if screen == @show { "page" }}>
            <Icon name={screen.icon()}/>{screen.label}
            if screen == :subtitles and @waiting > 0 {
              <span class="badge warning waiting">
                {@waiting}<span class="sr-only">" for another look"</span>
              </span>
            }
          </a>
        }
      </nav>
      <Tools/>
    </header>
    <main class="flow">
      if register.is_unreadable {
        <p class="alert danger" role="alert">
          "The series that's saved in this browser can't be read, so this is the sample. If you have its file, open that under Series."
        </p>
      }
      if register.is_unsaved { <UnsavedWarning/> }
      match @show {
        :lookup => <Lookup/>
        :timeline => <Timeline/>
        :guides => <Guides/>
        :subtitles => <Subtitles/>
        :cast => <Cast/>
        :scenes => <Scenes/>
        :series => <Settings/>
      }
    </main>
    <dialog.ConfirmDialog/>
    <toasts.ToastList/>
    <tooltips.Tooltips/>
  </div>
}

view Tools() {
  <div class="tools">
    <Choice
      aria-label="Language"
      options={register.series.languages.map(it => Option { value: it.id, label: it.name })}
      chosen={register.language.id}
      on.choose={register.choose_language(value)}
    />
    <button
      class="icon ghost"
      aria-label="Undo"
      data-tip="Undo"
      disabled={not register.can_undo}
      on.click={take_step(:undo)}
    >
      <Icon name={icons.undo_2}/>
    </button>
    <button
      class="icon ghost"
      aria-label="Redo"
      data-tip="Redo"
      disabled={not register.can_redo}
      on.click={take_step(:redo)}
    >
      <Icon name={icons.redo_2}/>
    </button>
  </div>
}
