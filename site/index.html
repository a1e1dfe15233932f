<!doctype html>
<html lang="en">
<head>
  <meta charset="utf-8">
  <meta name="viewport" content="width=device-width, initial-scale=1">
  <title>Spiral Stair of Clouds</title>
  <meta name="description" content="A puzzle. Stack cloud steps round a pole, so that breakfast reaches every balcony before noon.">
  <link rel="icon" href="/icon.svg">
  %SCRIPTS%
  %STYLES%
</head>
<body></body>
</html>
