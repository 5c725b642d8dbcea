<!doctype html>
<html lang="en">
<head>
  <meta charset="utf-8">
  <meta name="viewport" content="width=device-width, initial-scale=1">
  <meta name="description" content="What a longer pedestrian crossing does to queues and green waves along one main street.">
  <title>Time to Cross</title>
  %SCRIPTS%
  %STYLES%
</head>
<body></body>
</html>
