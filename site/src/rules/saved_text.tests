import ../helpers { from_line, git_diff, plain_diff, quoted }
import ./reading { latest_edition }

// Text that may come before a diff, or between two.
table Heading | text: Str {
  nothing     | ""
  unnamed     | "Subject: [PATCH] A\n\n"
  named       | "Subject: [PATCH v2] A\n\n"
  folded      | "From: Ada\nSubject: [PATCH\n v3 1/2] A\n\n"
  cover       | "Subject: [PATCH v4 0/2] A\n\nHello.\n\n"
  interdiff   | "Subject: [PATCH v8 0/1] A\n\nInterdiff:\n{plain_diff("i")}Subject: B\n\n"
  formatted   | "{from_line(hash: "c574791")}Subject: [PATCH v5] A\n\n"
  mentioned   | "Hello.\n\nSubject: [PATCH v6] A\n\n"
  binary      | "Binary files a/p and b/p differ\n"
  in_a_hunk   | "--- a/m\n+++ b/m\n@@ -0,0 +1 @@\n+Subject: [PATCH v7] A\n"
  git         | git_diff("g")
}

test "the version that's listed is the one that the whole patch gives" (headings: List<Heading>) {
  plain = "{headings.map(it => Text(it.text)).join("")}{plain_diff("x")}"
  for text in [plain, "\u{feff}{plain}", plain.replace("\n", "\r\n"), quoted(plain)] {
    expect (SavedText { text, edition: latest_edition }).version() == parse(text).version()
    for edition in Edition.all {
      expect (SavedText { text, edition }).version()
        == parse(text, reading: :saved(edition)).version()
    }
  }
}
