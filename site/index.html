<!doctype html>
<html lang="en">
<head>
  <meta charset="utf-8">
  <meta name="viewport" content="width=device-width, initial-scale=1">
  <title>Rows as Moving Dots</title>
  <meta name="description" content="Watch a table’s rows being dropped, merged, grouped and averaged, one dot for each.">
  %SCRIPTS%
  %STYLES%
</head>
<body></body>
</html>
