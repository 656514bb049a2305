import test_tabs { css, open_tab }

with test_tabs

test "the language that was chosen is kept after a reload" {
  tab = open_tab("/")
  tab.type("Language", "German")
  tab.reload()
  expect tab.texts(css(".said")) == ["Sie Nora", "Sie Felix"]
}

test "two tabs can work in different languages" {
  (first, second) = (open_tab("/"), open_tab("/"))
  second.type("Language", "German")
  expect first.texts(css(".said")) == ["tu Nora", "vous Félix"]
}
