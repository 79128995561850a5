<!doctype html>
<html lang="en">
<head>
  <meta charset="utf-8">
  <meta name="viewport" content="width=device-width, initial-scale=1">
  <title>Once More Over the Moon</title>
  <meta name="description" content="Rearrange a felt-tip sky until a grandfather’s small pushes carry a child over the moon.">
  %SCRIPTS%
  %STYLES%
</head>
<body></body>
</html>
