<!doctype html>
<html lang="en">
<head>
  <meta charset="utf-8">
  <meta name="viewport" content="width=device-width, initial-scale=1">
  <title>Dinner Ready Together</title>
  <meta name="description" content="Plan a big meal backward from dinner, through one oven and with one pair of hands.">
  %SCRIPTS%
  %STYLES%
</head>
<body></body>
</html>
