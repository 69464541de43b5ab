import test_tabs { css, open_tab, role }
import ../helpers { give_next, open_patch, patch_for, plain_diff, word_diff }

with test_tabs

test "a damaged patch stays in the box, with the line at fault" {
  damaged = plain_diff("x.c").replace("-a\n", "-a\nwrapped\n")
  tab = open_patch(damaged)
  expect tab.has_text(role(:alert), "Line 5: wrapped")
  expect tab.value("Patch") == damaged
  tab.type("Patch", "x")
  expect tab.count(css(".refusal")) == 0
}

test "a word diff is refused at its hunk's header, as a new review and as a next version" {
  is_next = each(false, true)
  tab = open_patch(if is_next { plain_diff("x.c") } else { word_diff })
  if is_next { give_next(tab, word_diff) }
  expect tab.count(css(".refusal")) == 1
  for words in ["Line 3: @@ -4,3 +4,3 @@", "may be a word diff", "plain diff is needed"] {
    expect tab.has_text(css(".refusal"), words)
  }
}

test "a mail's source is refused if it's encoded, whatever the case of its header" {
  text = "Subject: [PATCH] A\nContent-Transfer-Encoding: BASE64\n\n{patch_for("a.c")}"
  tab = open_patch(text)
  for words in ["Line 2: Content-Transfer-Encoding", "the encoded source of an email"] {
    expect tab.has_text(css(".refusal"), words)
  }

  expect open_patch(text.replace("BASE64", "8bit")).texts(css(".total")) == ["0 of 2 read"]
}

test "dropped files are read in the order of their names" {
  tab = open_tab("/")
  tab.add_file("photo.png", "image/png", [0xff, 0xd8, 0xff])
  tab.add_file("1.patch", "text/plain", plain_diff("x.c").trim().bytes)
  tab.add_file("2.patch", "text/plain", plain_diff("y.c").bytes)
  tab.drop_files("Patch", ["photo.png"])
  expect tab.is_visible("photo.png couldn't be read as UTF-8 text.")
  tab.drop_files("Patch", ["2.patch", "1.patch"])
  expect tab.texts(css("h1")) == ["Changes to x.c and 1 more"]
}

test "a file that only the second dropped patch changes is listed under that one" {
  tab = open_tab("/")
  tab.add_file("1.diff", "text/plain", plain_diff("x.c").bytes)
  tab.add_file("2.diff", "text/plain", (plain_diff("w.c") + plain_diff("x.c")).bytes)
  tab.drop_files("Patch", ["1.diff", "2.diff"])
  expect tab.texts(css("nav .name")) == ["patch 1", "x.c", "patch 2", "w.c", "x.c"]
}

test "the ninth dropped patch comes before the tenth" {
  tab = open_tab("/")
  tab.add_file("9.diff", "text/plain", plain_diff("x.c").bytes)
  tab.add_file("10.diff", "text/plain", plain_diff("x.c").replace("-a\n+b", "-b\n+c").bytes)
  tab.drop_files("Patch", ["9.diff", "10.diff"])
  expect tab.texts(css(".line code")) == ["a", "b", "b", "c"]
}

test "each dropped file is one patch, whatever it begins with" {
  openings = ["", "Description: Mend it\n\n", "Date: today\nSubject: Mend it\n\n"]
  tab = open_tab("/")
  tab.resize(1280, 1600)
  var names = List<Text>(), expected = List<Text>()

  // Each opening follows each of the three once.
  for index, opening in [0, 0, 1, 0, 2, 1, 1, 2, 2, 0] {
    text = "{openings[opening]}{plain_diff("f{index}")}"
    tab.add_file("{index + 1}.diff", "text/plain", text.bytes)
    names.push("{index + 1}.diff")
    expected.extend(["patch {index + 1}", "f{index}"])
  }

  tab.drop_files("Patch", names.reversed())
  expect tab.texts(css("nav .name")) == expected
}

test "a pasted change of line endings is shown, and isn't a move" {
  (one, two) = ("first = open(path)", "second = first.read()")
  tab = open_patch("--- a/x\n+++ b/x\n@@ -1,2 +1,2 @@\n-{one}\n-{two}\n+{one}\r\n+{two}\r\n")
  expect tab.count(css(".moved")) == 0 and tab.count(css(".line"), showing: "U+000D") == 2
}

test "a change of line endings still isn't a move if more is typed or pasted after it" {
  (one, two) = ("first = open(path)", "second = first.read()")
  tab = open_tab("/")
  tab.paste("Patch", "--- a/x\n+++ b/x\n@@ -1,2 +1,2 @@\n-{one}\n-{two}\n+{one}\r\n+{two}\r\n")
  tab.press("enter")
  tab.paste("Patch", "--- a/y\n+++ b/y\n@@ -1 +1 @@\n-a\n+a\r\n")
  tab.click("Start reviewing")
  expect tab.texts(css(".sheet h3")) == ["x", "y"]
  expect tab.count(css(".moved")) == 0 and tab.count(css(".line"), showing: "U+000D") == 3
}

test "a change of line endings still isn't a move if it's deleted and brought back by Undo" {
  (one, two) = ("first = open(path)", "second = first.read()")
  tab = open_tab("/")
  tab.paste("Patch", "--- a/x\n+++ b/x\n@@ -1,2 +1,2 @@\n-{one}\n-{two}\n+{one}\r\n+{two}\r\n")
  for key in ["ctrl+a", "backspace", "ctrl+z"] { tab.press(key) }
  tab.click("Start reviewing")
  expect tab.count(css(".moved")) == 0 and tab.count(css(".line"), showing: "U+000D") == 2
}
