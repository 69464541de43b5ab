import test_tabs { BrowserTab, open_tab }

pub const sample_title = "Refund storm-bound sailings in full"

// A mail program has wrapped the end of the last line onto one of its own.
pub const wrapped_patch =
  "--- a/a.c\n+++ b/a.c\n@@ -1 +1,2 @@\n one\n+ok = check(user)\n|| is_guest(user);\n"

// The window is tall enough for all of the sample's rows to be drawn.
pub fn open_sample() -> BrowserTab {
  tab = open_tab("/")
  tab.resize(1280, 2600)
  tab.click("Try a sample patch")
  tab
}

pub fn open_patch(text: Str) -> BrowserTab {
  tab = open_tab("/")
  tab.paste("Patch", text)
  tab.click("Start reviewing")
  tab
}

// Drags from one line to another, as in `select(tab, "a.c", "old line 3", "new line 4")`.
pub fn select(tab: BrowserTab, path: Str, from: Str, to: Str) {
  tab.hover("Select {path}, {from}")
  tab.pointer_down()
  tab.point_at("Select {path}, {to}", 10.0, 10.0)
  tab.pointer_up()
}

// Comments on whatever is selected.
pub fn write(tab: BrowserTab, kind: Str, text: Str) {
  tab.click(kind)
  tab.paste("Comment", text)
  tab.click("Save comment")
}

pub fn patch_for(path: Str) -> Text {
  "--- a/{path}\n+++ b/{path}\n@@ -1,3 +1,3 @@\n one\n-two\n+TWO\n three\n"
}
