<!doctype html>
<html lang="en">
<head>
  <meta charset="utf-8">
  <meta name="viewport" content="width=device-width, initial-scale=1">
  <title>Heads in the Doorway</title>
  <meta name="description" content="Roll giant carnival heads into an arch, then free them all with one last shot.">
  %SCRIPTS%
  %STYLES%
</head>
<body></body>
</html>
