// The text of a saved review, which means nothing without the edition that reads it.
import ./parse { parse }
import ./patch { Patch }
import ./reading { Edition }

pub data SavedText { text: Text, edition: Edition }

pub fn SavedText.patch(self) -> Patch? {
  parse(@text, reading: :saved(@edition)) catch _ { return none }
}

// The name of its patch's version. The first subject is nearly always above the first hunk, and
// then a stand-in for that hunk saves parsing all the rest.
pub fn SavedText.version(self) -> Text? {
  if not @text.contains("Subject: ") { return none }
  if @text.cut_text("\n@@ -") is (head, some(_))
      and read_head(head) is some(start)
      and start.mails.any(it => not it.subject.is_empty()) {
    return start.version()
  }

  (try @patch()).version()
}

// The first edition finds the same subject, and reads the stand-in even in an interdiff.
fn read_head(head: Str) -> Patch? {
  (SavedText { text: "{head}\n@@ -1 +1 @@\n-\n+\n", edition: :first }).patch()
}
