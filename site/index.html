<!doctype html>
<html lang="en">
<head>
  <meta charset="utf-8">
  <meta name="viewport" content="width=device-width, initial-scale=1">
  <title>The Goat Mows Here</title>
  <meta name="description" content="Stake out a goat, and fence her rope away from the tulips.">
  <link rel="icon" href="/tulip.svg">
  %SCRIPTS%
  %STYLES%
</head>
<body></body>
</html>
