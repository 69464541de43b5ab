{
  "read_lines": [
    {"hunk":0,"index":1}, {"hunk":1,"index":0}, {"hunk":2,"index":4},
    {"hunk":3,"index":2}, {"hunk":4,"index":0}, {"hunk":6,"index":2}
  ],
  "comments": [
    {"id":"5b28e9e9-4d05-45ef-a87a-0317acc4af01","kind":"question","passage":{"hunk":0,"first":3,"last":3},"text":"Is there a pier?","is_resolved":false},
    {"id":"e5c9fd07-dbb5-45a1-a3f0-c695f5ac2768","kind":"nitpick","passage":{"hunk":6,"first":3,"last":3},"text":"Spell it out.","is_resolved":true},
    {"id":"01632cb7-99e9-4b16-9153-5c0c414f6393","kind":"blocking","passage":{"hunk":2,"first":3,"last":6,"only":"old"},"text":"Reports use the day.","is_resolved":false}
  ],
  "choice": "comment"
}
