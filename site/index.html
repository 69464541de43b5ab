<!doctype html>
<html lang="en">
<head>
  <meta charset="utf-8">
  <meta name="viewport" content="width=device-width, initial-scale=1">
  <title>Patch Review Notebook</title>
  <meta name="description" content="Comment on a pasted patch, track what you have read, and write a reply with the right line numbers.">
  %SCRIPTS%
  %STYLES%
</head>
<body></body>
</html>
