<!doctype html>
<html lang="en">
<head>
  <meta charset="utf-8">
  <meta name="viewport" content="width=device-width, initial-scale=1">
  <title>Sorting What Customers Said</title>
  <meta name="description" content="Sort call notes into a counted outline, with suggestions that learn from you.">
  %SCRIPTS%
  %STYLES%
</head>
<body></body>
</html>
