<!doctype html>
<html lang="en">
<head>
  <meta charset="utf-8">
  <meta name="viewport" content="width=device-width, initial-scale=1">
  <title>Trace the Great Divide</title>
  <meta name="description" content="Draw the line that separates two seas’ rainfall on a mountain map, then let a storm check your work.">
  %SCRIPTS%
  %STYLES%
</head>
<body></body>
</html>
