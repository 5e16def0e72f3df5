import test_tabs { open_tab }
import ./jars { Outcome }

test "each way that a pour can end has its own sound" {
  [dry, brim, both] = Outcome.all.map(outcome => notes_for(News {
    report: :moved(:poured(0, 1, outcome)),
    proved: [],
  })) else panic("there are three")

  expect dry != brim and brim != both and both != dry
}

test "the page remembers that it was muted" with test_tabs {
  tab = open_tab("/")
  tab.click("Mute")
  tab.reload()
  expect tab.is_visible("Unmute")
}
