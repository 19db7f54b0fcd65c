import test_tabs { BrowserTab, css, open_tab }
import ./helpers { project_text, saved_in, text_of }

with test_tabs

// A tab that's frozen in the background doesn't hear of what another one saves.
fn save_unheard(tab: BrowserTab) -> Work {
  theirs = Work { ..Work.begin(Sample.tide_pool.plan()), rows_done: 40 }.brushed(5, 5, 0)
  tab.store(:local, "project", project_text(theirs.plan, theirs), is_heard: false)
  theirs
}

test "a tab that was asleep doesn't erase the stitches that were brushed in another" {
  tab = open_tab("/")
  theirs = save_unheard(tab)
  tab.click("Start a stitch later")
  expect saved_in(tab).work == theirs
  expect text_of(tab, "#verdict") == "Diamonds at 83 stitches"
}
