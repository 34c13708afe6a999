<!doctype html>
<html lang="en">
<head>
  <meta charset="utf-8">
  <meta name="viewport" content="width=device-width, initial-scale=1">
  <title>Chords for Your Melody</title>
  <meta name="description" content="Click in a tune, and hear it harmonized three ways.">
  %SCRIPTS%
  %STYLES%
</head>
<body></body>
</html>
