<!doctype html>
<html lang="en">
<head>
  <meta charset="utf-8">
  <meta name="viewport" content="width=device-width, initial-scale=1">
  <title>Enough Tiles</title>
  <link rel="icon" href="/tiles/rosette.svg">
  %SCRIPTS%
  %STYLES%
</head>
<body></body>
</html>
