<!doctype html>
<html lang="en">
<head>
  <meta charset="utf-8">
  <meta name="viewport" content="width=device-width, initial-scale=1">
  <meta name="description" content="Walk a pair of dividers around a ragged island. The shorter your ruler, the longer the coast, and you're paid by the mile.">
  <title>Paid by the Mile</title>
  <link rel="icon" href="/icon.svg">
  %SCRIPTS%
  %STYLES%
</head>
<body></body>
</html>
