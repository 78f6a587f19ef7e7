<!doctype html>
<html lang="en">
<head>
  <meta charset="utf-8">
  <meta name="viewport" content="width=device-width, initial-scale=1">
  <title>The Hydrangea Hillside</title>
  <meta name="description" content="A garden puzzle. Terrace a hillside, and paint its hydrangeas with soil several seasons ahead.">
  <link rel="icon" href="/floret.svg">
  %SCRIPTS%
  %STYLES%
</head>
<body></body>
</html>
