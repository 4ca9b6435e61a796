<!doctype html>
<html lang="en">
<head>
  <meta charset="utf-8">
  <meta name="viewport" content="width=device-width, initial-scale=1">
  <title>Skating Among the Plates</title>
  <meta name="description" content="Roller-skate through twenty spinning plates, and keep them turning with your own speed.">
  <meta name="theme-color" content="#150b1e">
  <link rel="icon" href="/icon.svg">
  %SCRIPTS%
  %STYLES%
</head>
<body></body>
</html>
