// What the page says of a portrait has to agree with what's in the browser's storage.
import sim { always }
import test_tabs { becomes_true, css, wait }
import ./helpers { focus_on, full_sweep, open_microscope }

with test_tabs

test "with storage full, Mabel isn't said to be in the notebook, and can still be downloaded" {
  set_time_limit(120s)
  tab = open_microscope()
  tab.set_storage_full(true)
  always(
    () => not tab.has_text(css("body"), "is in your notebook"),
    () => {
      focus_on(tab, full_sweep)
      wait(1s)
      expect tab.is_visible("Mabel's portrait couldn't be saved. Download it before you leave.")
      tab.click(css(".entry"))
      tab.click("Download")
      expect becomes_true(10s, () => tab.downloads().size == 1)
    },
  )

  expect tab.downloads()[0].name == "Mabel at 20x.png"
}

test "with room in storage, Mabel is said to be in the notebook" {
  set_time_limit(120s)
  tab = open_microscope()
  focus_on(tab, full_sweep)
  wait(1s)
  expect tab.texts(css(".toast")) == ["Mabel is in your notebook, 100% sharp. ×"]
}
