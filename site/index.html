<!doctype html>
<html lang="en">
<head>
  <meta charset="utf-8">
  <meta name="viewport" content="width=device-width, initial-scale=1">
  <title>How These Sheep Jump</title>
  <meta name="description" content="A board puzzle. Work out how each breed of sheep moves from a count of the squares that it can reach, and then get the flock home.">
  <link rel="icon" href="/icon.svg">
  %SCRIPTS%
  %STYLES%
</head>
<body></body>
</html>
