// Help says that a sweep goes into the notebook if it's cut short when at least half done.
import test_tabs { wait }
import ./helpers { focus_on, full_sweep, open_microscope, text_of }

with test_tabs

test "a reload doesn't take a nearly finished sweep without asking" {
  set_time_limit(120s)
  tab = open_microscope()
  focus_on(tab, full_sweep[..10])
  expect text_of(tab, ".tally") == "90% sharp, from 10 frames"
  tab.reload()
  expect tab.browser_messages() == ["Leave site?"]
}
