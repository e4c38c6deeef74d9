<!doctype html>
<html lang="en" class="light">
<head>
  <meta charset="utf-8">
  <meta name="viewport" content="width=device-width, initial-scale=1">
  <title>What the Soles Say</title>
  <meta name="description" content="A gentle shoe shop story. Read your regulars’ worn soles, and fit the life they have or the one they claim.">
  %SCRIPTS%
  %STYLES%
</head>
<body></body>
</html>
