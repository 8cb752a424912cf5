<!doctype html>
<html lang="en">
<head>
  <meta charset="utf-8">
  <meta name="viewport" content="width=device-width, initial-scale=1">
  <title>Shower Block: plan a small campsite’s hot water</title>
  <meta name="description" content="Choose the cubicles, heater and tanks for a five-pitch campsite, and watch a busy morning run through them.">
  %SCRIPTS%
  %STYLES%
</head>
<body></body>
</html>
