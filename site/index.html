<!doctype html>
<html lang="en">
<head>
  <meta charset="utf-8">
  <meta name="viewport" content="width=device-width, initial-scale=1">
  <title>The Falcon’s Sideways Look</title>
  <meta name="description" content="Dive a young falcon after falling food, curving in because her sharpest sight points off to one side.">
  %SCRIPTS%
  %STYLES%
</head>
<body></body>
</html>
