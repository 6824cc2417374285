// What the page says in its toasts, and reading them. The newest toast comes first.
import test_tabs { BrowserTab, css, wait }

pub const finished_news = "Mabel is in your notebook, 100% sharp."
pub const replaces_one = "{finished_news} It replaces 1 unfinished portrait."
pub const replaces_two = "{finished_news} It replaces 2 unfinished portraits."

pub const portrait_warning = "Mabel's portrait couldn't be saved. Download it before you leave."

pub const measurements_warning =
  "Mabel's measurements couldn't be saved. Download them before you leave."

// Reads the toasts that have come, and dismisses them.
pub fn take_news(tab: BrowserTab) -> List<Text> {
  news = read_toasts(tab, ".toast")
  for _ in news { tab.click(css(".toast:first-child button", text: "×")) }
  news
}

// Reads just the warnings, and leaves them showing.
pub fn warnings(tab: BrowserTab) -> List<Text> { read_toasts(tab, ".toast[data-kind=error]") }

fn read_toasts(tab: BrowserTab, selector: Str) -> List<Text> {
  wait(1s)
  tab.texts(css(selector)).map(text => text.replace(" ×", ""))
}
