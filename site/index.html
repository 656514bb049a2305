<!doctype html>
<html lang="en">
<head>
  <meta charset="utf-8">
  <meta name="viewport" content="width=device-width, initial-scale=1">
  <title>Who Calls Whom What</title>
  <meta name="description" content="A subtitle team's register of how any two characters address each other, scene by scene.">
  %SCRIPTS%
  %STYLES%
</head>
<body></body>
</html>
