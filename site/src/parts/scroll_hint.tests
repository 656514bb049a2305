import test_tabs { BrowserTab, css, open_tab, wait }

with test_tabs

fn is_marked(tab: BrowserTab, box: Str) -> Bool {
  wait(100ms)
  tab.bounding_box(css("{box} > .scroll-hint")).width > 0.0
}

test "a box that cuts off its last scene is marked, until that's scrolled to or fits" {
  set_time_limit(120s)
  tab = open_tab("/")
  for (screen, box) in [("lookup", ".reel"), ("lookup", ".scroller"), ("timeline", ".chart")] {
    tab.resize(1280, 1000)
    tab.visit("/?show={screen}")
    expect tab.overflows_horizontally(css(box)) and is_marked(tab, box)
    tab.scroll_by(css(box), 20, 0)
    expect is_marked(tab, box)
    tab.scroll_by(css(box), 500, 0)
    expect not is_marked(tab, box)
    tab.resize(1800, 1000)
    expect not is_marked(tab, box)
  }
}
