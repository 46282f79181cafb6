<!doctype html>
<html lang="en">
<head>
  <meta charset="utf-8">
  <meta name="viewport" content="width=device-width, initial-scale=1">
  <title>Spirals in the Sunflower</title>
  <meta name="description" content="Glimpse a sunflower, estimate its spirals, and spot the one that grew at the golden angle.">
  <link rel="icon" href="icon.svg">
  %SCRIPTS%
  %STYLES%
</head>
<body></body>
</html>
