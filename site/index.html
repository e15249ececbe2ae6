<!doctype html>
<html lang="en">
<head>
  <meta charset="utf-8">
  <meta name="viewport" content="width=device-width, initial-scale=1">
  <title>Nesting Doll Rhythms</title>
  <meta name="description" content="Open any beat into smaller dolls, and build rhythms within rhythms without a grid.">
  %SCRIPTS%
  %STYLES%
</head>
<body></body>
</html>
