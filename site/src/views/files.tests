import test_tabs { css }
import ../helpers { open_patch, open_sample, patch_for, reply_of }
import ../sample

with test_tabs

test "each file has its name and its counts" {
  tab = open_sample()
  expect tab.texts(css(".sheet h3")) == [
    "ferry/bookings.py",
    "ferry/refunds.py",
    "tests/test_cancel.py → tests/test_refunds.py",
    "docs/fares.md",
  ]
  expect tab.texts(css(".sheet .counts")) == ["+5 −12", "+19 −0", "+6 −1", "+1 −1"]
  expect tab.has_text(css(".letter"), "Noor Haddad <noor@example.org>")
}

test "lines have their old and new numbers, in either layout" {
  tab = open_patch("--- a/x\n+++ b/x\n@@ -10,4 +20,3 @@\n a\n-b\n-c\n+d\n e\n")
  expect tab.texts(css(".extent")) == ["old lines 10-13, new lines 20-22"]
  expect tab.texts(css(".line code")) == ["a", "b", "c", "d", "e"]
  expect tab.texts(css(".numbers :first-child:not(:empty)")) == ["10", "11", "12", "13"]
  expect tab.texts(css(".numbers :last-child:not(:empty)")) == ["20", "21", "22"]
  tab.click("Split")
  tab.reload()
  expect tab.texts(css("[data-side=old] :is(.numbers, code)")).join(" ") == "10 a 11 b 12 c 13 e"
  expect tab.texts(css("[data-side=new] :is(.numbers, code)")).join(" ") == "20 a 21 d 22 e"
}

test "a character that can't be seen is named" {
  tab = open_patch("--- a/x\n+++ b/x\n@@ -0,0 +1 @@\n+a\u{202e}b\n")
  expect tab.has_text(css(".line"), "U+202E")
}

test "a file with no lines says why" {
  tab = open_patch(
    "diff --git a/p b/p\nBinary files a/p and b/p differ\ndiff --git a/r b/r\nold mode 100644\nnew mode 100755"
  )
  expect tab.texts(css(".no-lines"))
    == ["This file is binary, so it can't be read here.", "None of this file's lines have changed."]
  expect tab.is_visible("mode 100755")
}

test "a file whose lines were cut off isn't called unchanged" {
  tab = open_patch("diff --git a/x b/x\nnew file mode 100644\nindex 0000000..49cdd0d\n")
  expect tab.texts(css(".no-lines"))
    == ["This file's changed lines aren't in the patch, which may have been cut short."]
}

test "files that are only in one folder are listed, and need no tick" {
  tab = open_patch("Only in b: evil.c\n{patch_for("a.c")}Only in a/docs: old.md\n")
  tab.click("Read all of a.c")
  expect tab.texts(css("nav :is(.name, .left)")).join(", ")
    == "evil.c, no lines, a.c, read, docs, old.md, no lines"
  expect tab.count(css(".no-lines"), showing: "aren't in the patch") == 2
  tab.click("Finish review")
  expect tab.is_enabled("Approve")
}

test "a file whose numbers don't add up says so, and can still be approved" {
  tab = open_patch("Only in b: a.b\n{patch_for("a.c")}@@ -20,2 +25,2 @@\n-x\n+y\n z\n")
  expect tab.texts(css("#file-1 .alert"))
    == ["The line numbers of a.c don't add up, so some of its changes may be missing."]
  expect tab.count(css(".alert")) == 1
  tab.click("Read all of a.c")
  tab.click("Finish review")
  expect tab.is_enabled("Approve")
}

// How many lines a message takes up on a phone.
fn lines_on_phone(message: Str) -> F64 {
  tab = open_patch(
    "Subject: One\n\nOne line.\n{patch_for("a")}Subject: Two\n\n{message}\n{patch_for("b")}"
  )
  tab.resize(390, 1600)
  boxes = tab.bounding_boxes(css(".message"))
  (boxes[1].height / boxes[0].height).round()
}

test "on a phone, the sample's message flows as if it had no breaks" {
  message = sample.text.lines()[5..8].join("\n")
  expect message.contains("stopped\ntheir ferry")
  expect lines_on_phone(message) == lines_on_phone(message.replace("\n", " "))
}

test "on a phone, a break is kept unless it's between two lines of a plain paragraph" {
  plain = ["a", "(b)", "é", "--force", "3 c", "`d`", "so: e", "1.5 g"]
  expect lines_on_phone(plain.map(line => "It\n{line}\nends.").join("\n\n"))
    == F64(2 * plain.size - 1)

  laid_out = [
    "",
    "- a",
    "-a",
    "* a",
    "• a",
    "1. a",
    "12) a",
    "(b) a",
    "[1] a",
    " a",
    "\ta",
    ">a",
    "Signed-off-by: A",
    "Fixes: a\ncc: b\ncc: c",
    "```\na\nb\n```",
    "diff -ru a b",
  ]
  message = "It\n{laid_out.map(line => "{line}\n{line}\nand").join("\n")}"
  expect lines_on_phone(message) == F64(message.lines().size)
}

test "a binary file with \" and \" in its name has that name, in its header and the reply" {
  name = "terms and conditions.pdf"
  (before, after) = ("old/{name}", "new/{name}")
  (text, heading, path) = each(
    ("Binary files a/{name} and b/{name} differ\n", Text(name), Text(name)),
    ("Binary files {before} and {after} differ\n", "{before} → {after}", after),
    (
      "diff --git {before} {after}\nindex 7cde822..49cdd0d 100644\nBinary files {before} and {after} differ\n",
      "{before} → {after}",
      after,
    ),
  )
  tab = open_patch(text)
  expect tab.texts(css(".sheet h3")) == [heading]
  expect reply_of(tab).ends_with("\nThis review doesn't cover {path}, which is binary.\n")
}
