<!doctype html>
<html lang="en">
<head>
  <meta charset="utf-8">
  <meta name="viewport" content="width=device-width, initial-scale=1">
  <title>Lace Around Two Worlds</title>
  <meta name="description" content="Discover the closed paths that a tiny moon could trace around two worlds, and layer them into a luminous print.">
  <link rel="icon" href="icon.svg" type="image/svg+xml">
  %SCRIPTS%
  %STYLES%
</head>
<body></body>
</html>
