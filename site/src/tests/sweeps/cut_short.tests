// A sweep goes into the notebook if it's cut short when at least half done.
import test_tabs { BrowserTab, css, wait }
import ../helpers/microscope { click_in_eyepiece, focus_on, full_sweep, open_microscope, text_of }
import ../helpers/notebook { captions, download, keep_sweep }
import ../../rules/point { Point }

with test_tabs

test "a reload doesn't take a nearly finished sweep without asking" {
  set_time_limit(120s)
  tab = open_microscope()
  focus_on(tab, full_sweep[..10])
  expect text_of(tab, ".tally") == "90% sharp, from 10 frames"
  tab.reload()
  expect tab.browser_messages() == ["Leave site?"]
}

type Interruption = lens | tap | checklist | waking_behind_a_portrait | reload | close

fn interrupt(tab: BrowserTab, interruption: Interruption) {
  match interruption {
    :lens => tab.click("10×")
    :tap => click_in_eyepiece(tab, Point(415, 320))  // That's Iris.
    :checklist => tab.click("Frost star")
    :waking_behind_a_portrait => {
      tab.click(css(".entry"))
      wait(17s)
    }
    :reload => tab.reload()
    :close => tab.close()
  }
}

test "whatever cuts a half-done sweep short, it's filed or you're asked, and less is let go" {
  set_time_limit(10m)
  (interruption, is_half_done) = (each(Interruption.all), each(true, false))
  tab = open_microscope()
  keep_sweep(tab, [70])

  // These have seen 39 or 38 of Mabel's 77 microns.
  tab.click("5×")
  focus_on(tab, if is_half_done { [41, 60, 61] } else { [41, 59, 60] })
  interrupt(tab, interruption)
  wait(1s)

  witness = open_microscope()
  is_leaving = interruption is :reload | :close
  _ = captions(witness, if is_half_done and not is_leaving { 2 } else { 1 })
  questions = witness.browser_messages()
  expect questions == if is_half_done and is_leaving { ["Leave site?"] } else { [] }
}

test "nobody is asked about leaving once a sweep has been filed or thrown away" {
  set_time_limit(120s)
  tab = open_microscope()
  focus_on(tab, full_sweep[..10])
  tab.click(each("Keep as it is", "Start over", "Next creature"))
  wait(1s)
  tab.reload()
  expect tab.browser_messages().is_empty()
}

test "going to the notebook and downloading a portrait isn't leaving" {
  set_time_limit(120s)
  tab = open_microscope()
  focus_on(tab, full_sweep)
  tab.click("Take another")
  focus_on(tab, full_sweep[..10])
  tab.click(css("#notebook h2 a"))
  tab.click(css(".entry"))
  _ = download(tab, "Download")
  expect tab.downloads().size == 1
  expect tab.browser_messages().is_empty() and text_of(tab, ".tally") == "90% sharp, from 10 frames"
}

test "a sweep waits while its tab is hidden, for longer than any rest" {
  set_time_limit(120s)
  tab = open_microscope()
  focus_on(tab, full_sweep[..2])
  tab.hide()
  wait(1m)
  tab.show()
  focus_on(tab, full_sweep[2..])
  expect captions(tab, 1) == ["20 µm Mabel Lantern globe, 190 µm 20× · 11 frames · 100% sharp"]
}
