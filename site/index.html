<!doctype html>
<html lang="en" class="dark">
<head>
  <meta charset="utf-8">
  <meta name="viewport" content="width=device-width, initial-scale=1">
  <meta name="description" content="Steer a plant with a lamp and a spinning tray, and grow loops round the tools that drift by.">
  <link rel="icon" href="/icon.svg">
  <title>A Seedling in Orbit</title>
  %SCRIPTS%
  %STYLES%
</head>
<body></body>
</html>
