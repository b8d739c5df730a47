<!doctype html>
<html lang="en">
<head>
  <meta charset="utf-8">
  <meta name="viewport" content="width=device-width, initial-scale=1">
  <title>Repeating Calendars Compared</title>
  <meta name="description" content="Compare two calendars by the meetings they produce, settle the differences, and get one calendar of repeats.">
  %SCRIPTS%
  %STYLES%
</head>
<body></body>
</html>
