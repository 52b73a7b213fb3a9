<!doctype html>
<html lang="en">
<head>
  <meta charset="utf-8">
  <meta name="viewport" content="width=device-width, initial-scale=1">
  <title>Sketch the Cake Thief</title>
  <meta name="description" content="Rebuild a briefly seen face from memory, and see whether a young detective can pick the culprit from your portrait.">
  <link rel="icon" href="favicon.svg">
  %SCRIPTS%
  %STYLES%
</head>
<body></body>
</html>
