<!doctype html>
<html lang="en">
<head>
  <meta charset="utf-8">
  <meta name="viewport" content="width=device-width, initial-scale=1">
  <title>Twelve Tanks of Coral</title>
  <meta name="description" content="A game about designing experiments. Find what restores a bleached coral, with twelve tanks and three seasons.">
  <link rel="icon" href="/icon.svg">
  %SCRIPTS%
  %STYLES%
</head>
<body></body>
</html>
