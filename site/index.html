<!doctype html>
<html lang="en">
<head>
  <meta charset="utf-8">
  <meta name="viewport" content="width=device-width, initial-scale=1">
  <title>The Kiln Door Bricks</title>
  <meta name="description" content="Wiggle bricks out of a mortarless kiln door, and get all twelve pots out whole.">
  %SCRIPTS%
  %STYLES%
</head>
<body></body>
</html>
