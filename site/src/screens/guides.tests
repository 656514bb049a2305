import test_tabs { BrowserTab, css, open_tab }
import ../page_steps {
  agrees, begin_check, begin_subtitle, check_file, check_summary, choose_file, figures,
  log_subtitle, logged_row, logged_verdict, respell, retype, to_look_at, verdict_on,
}
import ../rules/direction_model { arrows_leave_the_speaker, as_read }
import ../rules/series_file

with test_tabs

const warnings = css("main .alert")

test "a guide marks what has changed since two people were last on screen" {
  tab = open_tab("/?show=guides")
  expect tab.texts(css(".sheet h3"))
    == ["The front desk", "Breakfast in the salon", "The empty safe", "To fix"]
  expect tab.count(css(".scene li")) == 18 and tab.count(css(".changed")) == 0
  tab.click("Episode 4")
  expect tab.texts(css(".revelation")) == ["This episode reveals that Felix can be called Anton."]
  expect tab.texts(css(".sheet section:nth-of-type(-n+2) li")) == [
    "Nora → Felix vous Félix Last time: tu, Félix She finds out that he read her letter.",
    "Felix → Nora tu Nora",
    "Nora → Felix vous Félix",
    "Felix → Nora vous Mademoiselle Keller Last time: tu, Nora",
  ]
}

test "no guide before the last has the secret name, on the screen or in its file" {
  tab = open_tab("/?show=guides")
  for language in ["French", "German"] {
    tab.type("Language", language)
    for number in 1..=4 {
      tab.click("Episode {number}")
      tab.click("Download")
      file = tab.downloads().last() else panic("nothing was downloaded")
      expect file.name == "Hotel Meridian E{number} {language}.txt"
      expect file.text().contains("Anton") == (number == 4)
      expect tab.screen().contains("Anton") == (number == 4)
    }
  }
}

test "the present isn't compared with a flashback" {
  tab = open_tab("/?show=guides")
  tab.click("Episode 4")
  expect tab.texts(css(".scene:nth-of-type(4) li"))[..2]
    == ["Nora → Felix tu Félix Last time: vous, Félix She forgives him.", "Felix → Nora tu Nora"]
}

fn add_turning_point(tab: BrowserTab, pair: (Str, Str), from: Str, form: Str, why: Str = "") {
  tab.click("Timeline")
  tab.click("Add turning point")
  tab.type("Speaker", pair.0)
  tab.type("Listener", pair.1)
  tab.type("From", from)
  tab.type("Form", form)
  tab.type("Why", why)
  tab.click("Save")
}

fn unmask_mr_lark(tab: BrowserTab, episode: Str) {
  retype(tab, "Cast", "Mr Lark", "The audience learns who it is", episode)
}

// An episode's guide, as it's shown and as it's downloaded.
fn sheet_and_file(tab: BrowserTab, number: Int) -> [Text; 2] {
  tab.click("Guides")
  tab.click("Episode {number}")
  tab.click("Download")
  file = tab.downloads().last() else panic("nothing was downloaded")
  [tab.texts(css(".sheet"))[0], file.text()]
}

test "a reason under a disguise doesn't name its wearer until the audience knows" {
  tab = open_tab("/")
  why = "She has no idea that he is Clara."
  add_turning_point(tab, ("Nora", "Mr Lark"), "A pianist checks in (E2)", "vous", why: why)
  copies = sheet_and_file(tab, 2)
  expect copies[1].contains("Nora → Mr Lark: vous, Monsieur Lark")
  expect copies.all(text => not text.contains("Clara"))
  unmask_mr_lark(tab, "Episode 2: Room Nineteen")
  expect sheet_and_file(tab, 2).all(text => text.contains(why))
}

test "a reason under other people may name the wearer, but not along with the disguise" {
  tab = open_tab("/")
  for (why, is_shown) in [
    ("She tells him that Mr Lark is Clara.", false),
    ("They have been talking about Clara.", true),
  ] {
    tab.click("Timeline")
    tab.click("Felix → Nora: tu, Nora, from On the roof (E2)")
    tab.type("Why", why)
    tab.click("Save")
    expect sheet_and_file(tab, 2).all(text => text.contains(why) == is_shown)
  }
}

test "a guide doesn't say whose rules disagree under a disguise, though Look up does" {
  tab = open_tab("/")
  unmask_mr_lark(tab, "Episode 4: The Heir")
  add_turning_point(tab, ("Mr Lark", "Anyone"), "The nursery, 1904 (E2)", "vous")
  add_turning_point(tab, ("Anyone", "Nora"), "The nursery, 1904 (E2)", "tu")
  copies = sheet_and_file(tab, 3)
  expect copies.all(text => not text.contains("Clara"))
  expect copies[1].contains("Mr Lark → Nora: tu, Mademoiselle Keller")
  expect tab.texts(css(".scene:nth-of-type(3) li:last-child .caution"))
    == ["Two rules disagree on the form. A rule for these two would settle it."]
  tab.visit("/?show=lookup")
  tab.click("Behind the curtain")
  expect tab.is_visible(
    "The rules for Anyone → Nora and Mr Lark → Anyone disagree on the form. A rule for these two would settle it."
  )
}

test "a reason under the wearer doesn't name their disguise until the audience knows" {
  tab = open_tab("/")
  why = "She confides that she is Mr Lark."
  add_turning_point(tab, ("Clara", "Nora"), "Breakfast in the salon (E1)", "tu", why: why)
  copies = sheet_and_file(tab, 1)
  expect copies[1].contains("Clara → Nora: tu, Mademoiselle Keller")
  expect copies.all(text => not text.contains("Lark"))
  unmask_mr_lark(tab, "From the start")
  expect sheet_and_file(tab, 1).all(text => text.contains(why))
}

test "a disguise that's been seen through doesn't speak as its wearer until the audience knows" {
  tab = open_tab("/")
  before = sheet_and_file(tab, 2)
  tab.click("Cast")
  tab.click("Edit Mr Lark")
  tab.click("Add someone who knows")
  tab.type("Who knows 2", "The Countess")
  tab.type("Knows from 2", "A pianist checks in (E2)")
  tab.click("Save")
  expect sheet_and_file(tab, 2) == before
  unmasked = sheet_and_file(tab, 3)[1].lines()
  expect unmasked.has("  The Countess → Mr Lark: tu, Clara (last time: vous, Monsieur Lark)")
  expect unmasked.has("  Mr Lark → The Countess: vous, Mère (last time: vous, Madame la Comtesse)")

  begin_subtitle(tab, 2, "22:00", ("Mr Lark", "The Countess"))
  expect verdict_on(tab, "Merci, Madame la Comtesse.") == agrees
  tab.click("Save")

  add_turning_point(tab, ("The Countess", "Mr Lark"), "A pianist checks in (E2)", "tu")
  expect sheet_and_file(tab, 2)[1].lines().has("  The Countess → Mr Lark: tu, Monsieur Lark")
}

fn expect_mr_lark_to_be_a_stranger(tab: BrowserTab) {
  expect sheet_and_file(tab, 3)[1].ends_with("""
    31:00  Behind the curtain
      Nora → Mr Lark: vous, Monsieur Lark
      Mr Lark → Nora: vous, Mademoiselle Keller

    To fix
      32:06  Mr Lark → Nora: Wrong form
          “Tu ne diras rien, Nora ?”
          The guide says vous, Mademoiselle Keller.

    """)
  tab.visit("/?show=subtitles")
  expect tab.texts(to_look_at) == ["E3 32:06"]
  expect tab.texts(css(".outcome .badge")) == ["Wrong form"]
  expect figures(tab) == "15, 11, 4, 0"
}

test "a later unmasking keeps a disguise separate, in a series that was saved that way too" {
  set_time_limit(120s)
  tab = open_tab("/")
  unmask_mr_lark(tab, "Episode 4: The Heir")
  expect_mr_lark_to_be_a_stranger(tab)

  // Its subtitles remember the answers that the guide had while Mr Lark spoke as Clara.
  var saved = copy register.sample_series
  saved.people[6].unmasked = :episode(EpisodeId(4))
  other = open_tab("/", browser: "laptop")
  other.store(:local, "series", series_file.write(saved))
  other.reload()
  expect_mr_lark_to_be_a_stranger(other)
}

test "a scene's title that gives a secret away is held back, in guides alone" {
  tab = open_tab("/")
  titles = [
    ("The nursery, 1904", "Anton's nursery"),
    ("A pianist checks in", "Clara checks in"),
    ("On the roof", "Talking about Clara"),
    ("The locket", "Anton's locket"),
  ]
  for (was, now) in titles { retype(tab, "Scenes", was, "Title", now) }
  file = sheet_and_file(tab, 2)[1]
  expect tab.texts(css(".sheet section header")) == [
    "00:00 The linen room",
    "14:00 Scene 2 Flashback",
    "21:00 Scene 3",
    "33:00 Talking about Clara",
    "To fix",
  ]
  expect file.lines().filter(line => line.bytes.first() is some('0'..='9')) == [
    "00:00  The linen room",
    "14:00  Scene 2 [Flashback]",
    "21:00  Scene 3",
    "33:00  Talking about Clara",
  ]
  expect tab.count(warnings) == 0
  expect sheet_and_file(tab, 4).all(text => text.contains("Anton's locket"))
  for screen in ["Scenes", "Timeline"] {
    tab.click(screen)
    expect titles.all(((_, title)) => tab.screen().contains(title))
  }
}

// The episodes whose guide has a warning.
fn warned_episodes(tab: BrowserTab) -> List<Int> {
  var found = List<Int>()
  tab.click("Guides")
  for number in 1..=4 {
    tab.click("Episode {number}")
    if tab.count(warnings) > 0 { found.push(number) }
  }

  found
}

test "a working name that gives a secret away stays, with a warning that only the editor sees" {
  set_time_limit(120s)
  tab = open_tab("/")
  retype(tab, "Cast", "Felix", "Working name", "Felix (Anton)")
  copies = sheet_and_file(tab, 1)
  expect copies[1].contains("Nora → Felix (Anton): vous, Félix")
  expect tab.texts(warnings) == [
    "This guide shows “Felix (Anton)”, which gives a secret away. Change it before you send it.",
  ]
  expect copies.all(text => not text.contains("secret"))
  tab.set_printing(true)
  expect tab.is_visible("The front desk") and not tab.screen().contains("secret")
  tab.set_printing(false)
  expect warned_episodes(tab) == [1, 2, 3]

  tab.click("Undo")
  retype(tab, "Cast", "Mr Lark", "Working name", "Mr Lark (Clara)")
  expect warned_episodes(tab) == [2]
}

// A guide's list to fix, as its file has it, after seeing that the sheet has the same.
fn list_to_fix(tab: BrowserTab, number: Int) -> List<Text> {
  lines = sheet_and_file(tab, number)[1].cut_text("\n\nTo fix\n").1?.lines() else []
  expect tab.texts(css(".sheet h3")).has("To fix") == not lines.is_empty()
  expect on_the_sheet(tab) == lines.map(line => line.words().list().join(" "))
  lines.map(line => copy line)
}

fn on_the_sheet(tab: BrowserTab) -> List<Text> { tab.texts(css(".to-fix li > *")) }

fn entries(lines: [Text]) -> List<Text> {
  lines.filter(line => not line.starts_with("      ")).map(line => Text(line.trim()))
}

const roof_file = """
  WEBVTT

  33:41.000 --> 33:43.000
  <v Felix>Attention, Nora, tu vas tomber !

  34:10.000 --> 34:12.000
  <v Nora>Tu as froid, Félix ?

  35:00.000 --> 35:02.000
  Anton est vivant.
  """

test "the example in README.md runs as it's shown" {
  set_time_limit(120s)
  tab = open_tab("/")
  expect tab.texts(css(".said")) == ["tu Nora", "vous Félix"]
  tab.click("Laundry at dawn")
  expect tab.texts(css(".answer h3"))[0] == "Nora calls Felix"
  expect tab.texts(css(".said"))[0] == "tu Félix"

  begin_check(tab, 2)
  choose_file(tab, roof_file, name: "roof.vtt")
  expect check_summary(tab)
    == "2 new, 0 reworded, 0 retimed, 1 unchanged and 4 missing. 1 needs a pair. The file has 1 spoiler."
  expect tab.texts(css(".drafts time")) == ["35:00", "34:10", "33:41"]
  expect tab.texts(css(".finding .badge")) == ["Spoiler", "Wrong form", "Agrees"]
  tab.type("Who speaks at 35:00", "Felix → Nora")
  tab.click("Save")
  expect figures(tab) == "17, 12, 5, 0"

  expect list_to_fix(tab, 2) == [
    "  15:12  The Countess → Felix: Spoiler",
    "  34:10  Nora → Felix: Wrong form",
    "      “Tu as froid, Félix ?”",
    "      The guide says vous, Félix.",
    "  35:00  Felix → Nora: Spoiler",
  ]
  tab.click("Undo")
  expect figures(tab) == "15, 12, 3, 0"
}

test "a guide ends with the subtitles to fix in its language and episode, if there are any" {
  tab = open_tab("/")
  expect sheet_and_file(tab, 1)[1].ends_with("""
      Felix → The Countess: vous, Madame la Comtesse

    To fix
      12:48  Clara → The Countess: Wrong form
          “Mère, tu ne m'écoutes jamais.”
          The guide says vous, Mère.

    """)
  expect list_to_fix(tab, 1).size == 3
  expect list_to_fix(tab, 3).is_empty()
  expect sheet_and_file(tab, 3)[1].ends_with("      Nora knows who Mr Lark is.\n")
  tab.type("Language", "German")
  expect list_to_fix(tab, 1).is_empty()
  expect list_to_fix(tab, 3) == [
    "  32:20  Nora → Mr Lark: Wrong name",
    "      “Sie können mir vertrauen, Herr Lark.”",
    "      The guide says Sie, Komtesse.",
  ]
}

test "the list is in order of time, and doesn't ask the translator to pick a form" {
  set_time_limit(120s)
  tab = open_tab("/")
  log_subtitle(tab, 4, "37:00", ("Felix", "Nora"), "Tu viens, ou vous restez ?")
  log_subtitle(tab, 4, "03:00", ("Nora", "Felix"), "Tu mens.")
  expect list_to_fix(tab, 4) == [
    "  03:00  Nora → Felix: Wrong form",
    "      “Tu mens.”",
    "      The guide says vous.",
    "  09:30  Felix → Nora: Wrong form",
    "      “Je peux prendre ta valise ?”",
    "      The guide says vous.",
    "  37:00  Felix → Nora: Two forms",
    "      “Tu viens, ou vous restez ?”",
    "      It has signs of tu and vous.",
  ]
}

test "a subtitle leaves the list once it's on purpose or corrected" {
  set_time_limit(120s)
  tab = open_tab("/?show=subtitles")
  tab.click("Edit E4 09:30")
  tab.click("It breaks the pattern on purpose")
  tab.click("Save")
  expect list_to_fix(tab, 4).is_empty()
  tab.click("Undo")
  expect entries(list_to_fix(tab, 4)) == ["09:30  Felix → Nora: Wrong form"]
  check_file(tab, 1, ["12:48 Mère, vous ne m'écoutez jamais."])
  tab.click("Save")
  expect list_to_fix(tab, 1).is_empty()
}

test "an old spelling is listed, even once it's marked as seen" {
  set_time_limit(120s)
  tab = open_tab("/")
  respell(tab, "Mademoiselle Keller", "Mlle Keller")
  listed = list_to_fix(tab, 1)
  expect listed[..4] == [
    "  01:35  Felix → Nora: Wrong name",
    "      “Vous êtes trempée, Mademoiselle Keller.”",
    "      The guide says vous, Mlle Keller.",
    "  12:48  Clara → The Countess: Wrong form",
  ]
  tab.visit("/?show=subtitles")
  tab.click("Mark all as seen")
  expect listed.size == 6 and list_to_fix(tab, 1) == listed
}

test "a reply is listed after its question, and a subtitle that's left out isn't listed" {
  set_time_limit(120s)
  tab = open_tab("/?show=subtitles")
  check_file(
    tab,
    4,
    ["03:00 <v Nora>Tu pars ?\n<v Felix>Vous restez ?", "04:00 <v Nora>Tu mens."],
    is_vtt: true,
  )
  tab.type("Who speaks at 04:00", "Leave out")
  tab.click("Save")
  listed = list_to_fix(tab, 4)
  expect entries(listed) == [
    "03:00  Nora → Felix: Wrong form",
    "03:00  Felix → Nora: Wrong form",
    "09:30  Felix → Nora: Wrong form",
  ]
  expect listed[5] == "      The guide says tu."
}

test "the sheet, the print and the download each have all of a long list" {
  set_time_limit(180s)
  tab = open_tab("/?show=subtitles")
  boats = List.filled_by(300, place => {
    "{timecode.show(180 + place)} <v Nora>Tu vois le bateau {place + 1} ?"
  })

  check_file(tab, 4, boats, is_vtt: true)
  tab.click("Save")
  listed = list_to_fix(tab, 4)
  expect entries(listed)
    == List.filled_by(300, place => "{timecode.show(180 + place)}  Nora → Felix: Wrong form")
      + ["09:30  Felix → Nora: Wrong form"]
  expect listed[298 * 3 + 1] == "      “Tu vois le bateau 299 ?”"
  shown = on_the_sheet(tab)
  tab.set_printing(true)
  expect not tab.is_visible("Download") and on_the_sheet(tab) == shown
}

test "a subtitle that would tell a secret is listed without the notes that tell it" {
  set_time_limit(120s)
  tab = open_tab("/")
  log_subtitle(tab, 2, "22:00", ("Nora", "Mr Lark"), "Merci, Clara.")
  log_subtitle(tab, 2, "23:00", ("Mr Lark", "Nora"), "Tu connais Clara ?")
  log_subtitle(tab, 2, "34:00", ("Nora", "Felix"), "Tu connais Clara ?")
  expect list_to_fix(tab, 2) == [
    "  15:12  The Countess → Felix: Spoiler",
    "  22:00  Nora → Mr Lark: Spoiler",
    "      The audience doesn't know who Mr Lark is yet.",
    "  23:00  Mr Lark → Nora: Wrong form",
    "      The guide says vous.",
    "  34:00  Nora → Felix: Wrong form",
    "      “Tu connais Clara ?”",
    "      The guide says vous.",
  ]
}

test "a secret name that's wrapped is a Spoiler, and its guide doesn't tell it" {
  set_time_limit(120s)
  tab = open_tab("/?show=series")
  tab.click("Add language")
  tab.type("Name of the language", "Chinese")
  tab.type("Word 1", "你")
  tab.type("Word 2", "您")
  tab.click("Save")
  tab.type("Language", "Chinese")
  respell(tab, "Anton", "安东尼", language: "Chinese")
  add_turning_point(tab, ("Anyone", "Anyone"), "The start", "您")
  add_turning_point(tab, ("Felix", "Nora"), "On the roof (E2)", "你", why: "他是安东 尼")
  check_file(tab, 2, ["33:10 你知道安东\n尼还活着吗？"])
  expect check_summary(tab).ends_with("The file has 1 spoiler.")
  tab.type("Who speaks at 33:10", "Nora → Felix")
  tab.click("Save")
  expect list_to_fix(tab, 2) == ["  33:10  Nora → Felix: Spoiler"]
  expect sheet_and_file(tab, 2).all(text => text.contains("你") and not text.contains("安东"))
}

fn episode_one_with(words: Str) -> List<Text> {
  [
    "01:35 Vous êtes trempée, Mademoiselle Keller.",
    "12:48 {words}",
    "29:10 Où étiez-vous à minuit ?",
  ]
}

test "a subtitle that's reworded to a spoiler that addresses nobody is listed until it's mended" {
  set_time_limit(120s)
  tab = open_tab("/?show=subtitles")
  check_file(tab, 1, episode_one_with("Anton est vivant."))
  tab.click("Save")
  expect figures(tab) == "15, 12, 3, 0"
  expect list_to_fix(tab, 1) == ["  12:48  Clara → The Countess: Spoiler"]

  check_file(tab, 1, episode_one_with("Anton est vivant."))
  expect check_summary(tab)
    == "0 new, 0 reworded, 0 retimed, 3 unchanged and 0 missing. 0 need a pair. The file has 1 spoiler."
  tab.click("Cancel")
  check_file(tab, 1, episode_one_with("Il est vivant."))
  tab.click("Save")
  expect figures(tab) == "14, 12, 2, 0" and list_to_fix(tab, 1).is_empty()
}

test "a new spoiler that addresses nobody is listed, and is No rule once its name is known" {
  set_time_limit(120s)
  (typed, filed) = (open_tab("/"), open_tab("/?show=subtitles", browser: "laptop"))
  log_subtitle(typed, 2, "34:00", ("Felix", "Nora"), "Anton est vivant.")
  check_file(filed, 2, ["34:00 Anton est vivant."])
  filed.type("Who speaks at 34:00", "Felix → Nora")
  filed.click("Save")
  for tab in [typed, filed] {
    expect figures(tab) == "16, 12, 4, 0"
    expect list_to_fix(tab, 2)
      == ["  15:12  The Countess → Felix: Spoiler", "  34:00  Felix → Nora: Spoiler"]
    retype(tab, "Cast", "the name Anton", "The audience learns it", "From the start")
    tab.visit("/?show=subtitles")
    expect figures(tab) == "16, 13, 2, 1"
    expect logged_verdict(tab, "E2 34:00") == "No rule"
  }

  log_subtitle(typed, 2, "34:10", ("Felix", "Nora"), "Il est vivant.")
  expect typed.is_visible("Choose a form, a name or both.")
}

test "an entry has just its time and verdict, while its pair would unmask someone in its scene" {
  set_time_limit(120s)
  tab = open_tab("/")
  log_subtitle(tab, 2, "24:20", ("Nora", "Clara"), "Tu joues bien, Clara.")
  log_subtitle(tab, 2, "24:30", ("Clara", "Nora"), "Tu as ma clé ?")
  log_subtitle(tab, 2, "25:00", ("Felix", "Nora"), "Tu viens ?")
  expect tab.screen().contains("Nora → Clara") and tab.is_visible("Tu joues bien, Clara.")
  expect list_to_fix(tab, 2) == [
    "  15:12  The Countess → Felix: Spoiler",
    "  24:20  Wrong form",
    "  24:30  Wrong form",
    "  25:00  Felix → Nora: Wrong form",
    "      “Tu viens ?”",
    "      The guide says vous.",
  ]

  log_subtitle(tab, 1, "13:00", ("Nora", "Mr Lark"), "Tu veux du thé ?")
  expect list_to_fix(tab, 1)[3..] == ["  13:00  Wrong form"]
  log_subtitle(tab, 3, "16:00", ("Inspector Roux", "Clara"), "Tu danses ?")
  expect list_to_fix(tab, 3) == [
    "  16:00  Inspector Roux → Clara: Wrong form",
    "      “Tu danses ?”",
    "      The guide says vous.",
  ]
}

test "a subtitle past the first hour is listed with its hour, and a file finds it there" {
  set_time_limit(120s)
  tab = open_tab("/")
  log_subtitle(tab, 2, "62:03", ("Nora", "Felix"), "Tu dors ?")
  expect logged_verdict(tab, "E2 1:02:03") == "Wrong form" and figures(tab) == "16, 12, 4, 0"
  expect entries(list_to_fix(tab, 2))
    == ["15:12  The Countess → Felix: Spoiler", "1:02:03  Nora → Felix: Wrong form"]
  begin_check(tab, 2)
  choose_file(tab, "1\n01:02:03,500 --> 01:02:05,000\nTu dors ?\n")
  expect tab.texts(css(".note")) == ["Unchanged."]
}

test "a name that no episode reveals yet is held back from the last guide too" {
  set_time_limit(120s)
  tab = open_tab("/")
  retype(tab, "Cast", "the name Anton", "The audience learns it", "Not in any episode yet")
  expect tab.texts(css(".people .card:nth-child(2) .names button"))[2] == "Anton secret"
  expect figures(tab) == "15, 11, 4, 0" and logged_verdict(tab, "E4 22:00") == "Spoiler"
  expect tab.texts(to_look_at) == ["E4 22:00"]
  expect tab.texts(css(".shift")) == ["Guide was tu Anton now tu Félix"]

  copies = sheet_and_file(tab, 4)
  expect copies.all(text => not text.contains("Anton"))
  locket = copies[1].cut_text("  The locket\n").1?.lines() else []
  expect locket[0].starts_with("  The Countess → Felix: tu, Félix")
  expect locket[1] == "      Another name is held back, as no episode reveals it yet."
  expect list_to_fix(tab, 4).last() == "  22:00  The Countess → Felix: Spoiler"
}

test "a subtitle of an episode that has no scenes can't be checked, and isn't to fix" {
  set_time_limit(120s)
  tab = open_tab("/?show=scenes")
  tab.click("Add episode")
  tab.click("Save")
  log_subtitle(tab, 5, "01:00", ("Nora", "Felix"), "Tu dors ?")
  expect logged_row(tab, "E5 01:00")[2]
    == "No scene No scene has started by this point of the episode."
  expect figures(tab) == "16, 12, 3, 1"
  expect list_to_fix(tab, 5).is_empty() and tab.is_visible("This episode has no scenes yet.")
}

// These texts have the pair, and each draws its arrow the right way.
fn expect_arrows(texts: [Text], pair: Str) {
  shown = texts.filter(text => as_read(text).contains(pair))
  expect not shown.is_empty() and shown.all(text => arrows_leave_the_speaker(text))
}

test "a pair runs from speaker to listener on every screen, with names in Persian or Hebrew" {
  set_time_limit(180s)
  for (nora, felix) in [("نورا", "فلیکس"), ("נורה", "פליקס")] {
    tab = open_tab("/", browser: nora)
    retype(tab, "Cast", "Nora", "Working name", nora)
    retype(tab, "Cast", "Felix", "Working name", felix)
    (pair, reply) = ("{felix} → {nora}", "{nora} → {felix}")
    file = sheet_and_file(tab, 2)[1]
    roof = tab.texts(css(".scene:nth-of-type(4) li"))
    expect as_read(roof[0]).starts_with("{pair} tu Nora")
    expect as_read(roof[1]) == "{reply} vous Félix"
    for line in file.lines().filter(it => it.contains("→")) {
      expect arrows_leave_the_speaker(line) and arrows_leave_the_speaker(line, :right_to_left)
    }

    for either in [pair, reply] { expect_arrows(roof, either) }
    tab.click("Episode 4")
    expect_arrows(tab.texts(css(".to-fix li")), pair)
    for (screen, target) in [
      ("Look up", ".reason"),
      ("Look up", ".pair-story th"),
      ("Timeline", ".who"),
      ("Subtitles", "td"),
    ] {
      tab.click(screen)
      expect_arrows(tab.texts(css(target)), pair)
    }

    check_file(tab, 2, ["34:00 Tu as froid ?"])
    for target in [".drafts option", ".missing small"] {
      expect_arrows(tab.texts(css(target)), pair)
    }
  }
}
