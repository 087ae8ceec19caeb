<!doctype html>
<html lang="en">
<head>
  <meta charset="utf-8">
  <meta name="viewport" content="width=device-width, initial-scale=1">
  <title>One Cut Halves Both</title>
  <meta name="description" content="One straight line halves the cats and the dogs at once. Keep cutting, and make a stained-glass map of equal shares.">
  <link rel="icon" href="/icon.svg">
  %SCRIPTS%
  %STYLES%
</head>
<body></body>
</html>
