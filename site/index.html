<!doctype html>
<html lang="en">
<head>
  <meta charset="utf-8">
  <meta name="viewport" content="width=device-width, initial-scale=1">
  <meta name="description" content="Edit a farm drone's speed and nozzle tracks, and see the dose that they leave on the field.">
  <title>Spray Pass Timeline</title>
  %SCRIPTS%
  %STYLES%
</head>
<body></body>
</html>
