<!doctype html>
<html lang="en">
<head>
  <meta charset="utf-8">
  <meta name="viewport" content="width=device-width, initial-scale=1">
  <title>Keeping the Octopus Busy</title>
  <meta name="description" content="Build food puzzles for a clever octopus. Every latch that it masters is one that it may try on its tank.">
  <link rel="icon" href="/icon.svg">
  %SCRIPTS%
  %STYLES%
</head>
<body></body>
</html>
