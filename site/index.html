<!doctype html>
<html lang="en">
<head>
  <meta charset="utf-8">
  <meta name="viewport" content="width=device-width, initial-scale=1">
  <title>The Chef Boils Over</title>
  <meta name="description" content="Fly a furious chef on the steam from his ears.">
  %SCRIPTS%
  %STYLES%
</head>
<body></body>
</html>
