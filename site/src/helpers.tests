import test_tabs { BrowserTab, open_tab }

pub const sample_title = "Refund storm-bound sailings in full"

pub fn open_sample() -> BrowserTab {
  tab = open_tab("/")
  tab.click("Try a sample patch")
  tab
}

pub fn open_patch(text: Str) -> BrowserTab {
  tab = open_tab("/")
  tab.paste("Patch", text)
  tab.click("Start reviewing")
  tab
}
