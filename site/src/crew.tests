// The steps that the page tests share.
import test_tabs { BrowserTab, css, open_tab }

// Starts Mill Lane from BM 1 at 100 m, with the usual limits and a tolerance of 12 mm × √km.
pub fn start_run() -> BrowserTab {
  tab = open_tab("/")
  tab.click("Start a run")
  tab.type("Title", "Mill Lane")
  tab.type("Known height", "100")
  tab.click("Start")
  tab
}

pub fn pick(tab: BrowserTab, menu_item: Str) {
  tab.click("More")
  tab.click(menu_item)
}

// Types on the keyboard. Spaces are only there for the reader, and a semicolon is Enter.
pub fn key_in(tab: BrowserTab, keys: Str) {
  for key in keys.replace(" ", "").chars {
    tab.press(if key == ';' { "enter" } else { "{key}" })
  }
}

pub fn prompt(tab: BrowserTab) -> Text { tab.texts(css(".recorder h2")).join("") }
pub fn readings(tab: BrowserTab) -> Text { tab.texts(css(".wire b")).join(" ") }
pub fn message(tab: BrowserTab) -> List<Text> { tab.texts(css(".message h3, .message p")) }
