<!doctype html>
<html lang="en">
<head>
  <meta charset="utf-8">
  <meta name="viewport" content="width=device-width, initial-scale=1">
  <meta name="description" content="A puzzle of crossing conveyors. Pair each car body with its engine in few moves, and don't build a tractor-engined limousine.">
  <meta name="theme-color" content="#1a2130">
  <title>Body Meets Engine</title>
  <link rel="icon" href="/icon.svg">
  %SCRIPTS%
  %STYLES%
</head>
<body></body>
</html>
