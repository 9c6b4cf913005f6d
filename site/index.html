<!doctype html>
<html lang="en">
<head>
  <meta charset="utf-8">
  <meta name="viewport" content="width=device-width, initial-scale=1">
  <title>Divers in a Bottle</title>
  <meta name="description" content="Squeeze a bottle, send five glass divers down to a sunken avenue, and see why things float.">
  %SCRIPTS%
  %STYLES%
</head>
<body></body>
</html>
