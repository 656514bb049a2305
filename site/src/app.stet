// The frame of the page: its screens, and the controls that are on all of them.
import icons { Icon }
import site
import ./parts/choice { Choice, Option }
import ./register
import ./screens/lookup { Lookup }

// The screen is in the query string, so the page works in any folder of any static host.
const config = site.Config { base: "./" }

table Screen | label: Str {
  lookup     | "Look up"
}

fn Screen.icon(self) -> icons.Drawing {
  match self {
    :lookup => icons.messages_square
  }
}

view Page(show: Screen = :lookup) at "/" {
  <title>"{show.label} · Who Calls Whom What"</title>
  <div class="shell side">
    <header>
      <a class="brand" href="?show=lookup"><Icon name={icons.captions}/>"Who Calls Whom What"</a>
      <nav aria-label="Screens">
        for screen in Screen.all {
          <a href="?show={screen.name}" aria-current={if screen == show { "page" }}>
            <Icon name={screen.icon()}/>{screen.label}
          </a>
        }
      </nav>
      <div class="tools">
        <Choice
          aria-label="Language"
          options={register.series.languages.map(it => Option { value: it.id, label: it.name })}
          chosen={register.language.id}
          on.choose={register.choose_language(value)}
        />
      </div>
    </header>
    <main class="flow">
      match show {
        :lookup => <Lookup/>
      }
    </main>
  </div>
}
