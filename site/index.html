<!doctype html>
<html lang="en">
<head>
  <meta charset="utf-8">
  <meta name="viewport" content="width=device-width, initial-scale=1">
  <title>As the Train Goes By</title>
  <meta name="description" content="A friendship in thirty passings, where any sentence may be cut off.">
  %SCRIPTS%
  %STYLES%
</head>
<body></body>
</html>
