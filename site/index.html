<!doctype html>
<html lang="en">
<head>
  <meta charset="utf-8">
  <meta name="viewport" content="width=device-width, initial-scale=1">
  <title>The Next Book to Hear</title>
  <meta name="description" content="A talking-book catalog that steers you around spoilers and unrecorded volumes.">
  %SCRIPTS%
  %STYLES%
</head>
<body></body>
</html>
