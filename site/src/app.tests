import test_tabs { BrowserTab, css }
import ./helpers { open_sample }

with test_tabs

fn selection(tab: BrowserTab) -> Text { tab.texts(css(".bar output")).join("") }

fn press_all(tab: BrowserTab, keys: Str) {
  for key in keys.words() { tab.press(key) }
}

test "a whole review can be made from the keyboard" {
  tab = open_sample()
  tab.resize(1280, 600)
  press_all(tab, "u r r k shift+k m")
  expect selection(tab) == "ferry/refunds.py, new lines 17-18"
  tab.press("n")
  press_all(tab, "f r u x ctrl+enter")
  expect tab.texts(css(".total")) == ["3 of 45 read"]
  press_all(tab, "r r r r r r r f")
  tab.click("Approve")
  expect tab.has_text("Reply", "Approved (1 nitpick).") and tab.has_text("Reply", "Nitpick: frux")
}

test "holding R down reads one change, and no more" {
  tab = open_sample()
  tab.press("u")
  tab.key_down("r")
  for _ in 0..5 { tab.key_repeat("r") }
  tab.key_up("r")
  expect tab.texts(css(".total")) == ["2 of 45 read"]
}

test "keys do no harm with nothing selected, or in the list of files" {
  tab = open_sample()
  press_all(tab, "x q m shift+j k k j")
  expect selection(tab) == "ferry/bookings.py, old line 2"
  tab.press_in(css("[role=tree]"), "r")
  expect tab.texts(css(".total")) == ["0 of 45 read"]
}

test "the palette runs a command, and a dialog doesn't outlast its review" {
  tab = open_sample()
  press_all(tab, "ctrl+k v e r d enter")
  expect tab.is_disabled("Approve")
  tab.back()
  tab.forward()
  expect tab.count(css("dialog")) == 0
}

test "nothing that's done at random breaks the page" {
  set_time_limit(120s)
  tab = open_sample()
  tab.resize(1280, 800)
  press_all(tab, each("u", "u u u b a ctrl+enter"))
  tab.run_random_steps(60)
}
