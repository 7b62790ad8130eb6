<!doctype html>
<html lang="en">
<head>
  <meta charset="utf-8">
  <meta name="viewport" content="width=device-width, initial-scale=1">
  <meta name="description" content="Build a vaulting pole section by section, time the moves, and watch the bend throw her over the bar.">
  <title>A Pole for the Record</title>
  %SCRIPTS%
  %STYLES%
</head>
<body></body>
</html>
