// The steps that the page tests share.
import test_tabs { BrowserTab, open_tab }

// Starts Mill Lane from BM 1 at 100 m, with the usual limits and a tolerance of 12 mm × √km.
pub fn start_run() -> BrowserTab {
  tab = open_tab("/")
  tab.click("Start a run")
  tab.type("Title", "Mill Lane")
  tab.type("Known height", "100")
  tab.click("Start")
  tab
}

pub fn pick(tab: BrowserTab, menu_item: Str) {
  tab.click("More")
  tab.click(menu_item)
}
