{
  "draft": {"id":"2142b47f-2851-42ba-81de-78ea2f791bd4","kind":"question","passage":{"hunk":5,"first":3,"last":3,"only":"new"},"text":"What about","is_resolved":false},
  "opening": "Hi Noor,"
}
