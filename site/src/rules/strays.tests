import ../helpers { git_mail, git_signature, patch_for, quoted }
import ../sample
import ./parse { parse }

fn marked(text: Str) -> List<Text> {
  parse(text).mails
    .flat_map(mail => mail.unfolded.filter(line => line.is_stray).map(line => line.text))
}

expect marked(sample.text).is_empty()

test "what git writes has no stray changes" {
  mailed = git_mail("Mend it", "---\n", hash: "c574791")
  (heading, footer) = each(
    (mailed, git_signature),
    (mailed, ""),
    ("From: Ada\n\n", ""),
    ("commit c574791\nAuthor: Ada\n\n", ""),
    ("c574791 Mend it\n", ""),
    ("5747912 Mend it\n", ""),
  )
  text = "{heading}diff --git a/x b/x\n{patch_for("x")}{footer}".repeat(3)
  expect marked(text).is_empty() and parse(text).mails.size == 3
}

test "a long number that's wrapped off a line isn't taken for the next commit" {
  text = "{patch_for("x")}86400000 * days;\n{patch_for("y")}"
  expect marked(text) == ["86400000 * days;"] and parse(text).mails.size == 1
}

test "a wrapped line is found below a missing newline, and in a quoted patch" {
  text = "{patch_for("x")}\\ No newline at end of file\nwrapped\nagain\n"
  expect marked(text) == ["wrapped"]
  expect marked(quoted(text)) == ["wrapped"]
}

test "a patch to a patch has its headers inside the diff" {
  expect marked("--- a/p\n+++ b/p\n@@ -1,2 +1 @@\n @@ -1 +1 @@\n-*** 1 ****\n").is_empty()
}
