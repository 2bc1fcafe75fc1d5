<!doctype html>
<html lang="en">
<head>
  <meta charset="utf-8">
  <meta name="viewport" content="width=device-width, initial-scale=1">
  <title>The Hypnotist's Stretchy Chain</title>
  <meta name="description" content="Tune a pocket watch on a springy chain until its bounce turns into a swing, and put a ring of volunteers to sleep.">
  %SCRIPTS%
  %STYLES%
</head>
<body></body>
</html>
