<!doctype html>
<html lang="en">
<head>
  <meta charset="utf-8">
  <meta name="viewport" content="width=device-width, initial-scale=1">
  <meta name="description" content="Describe a solar farm in a few lines, and get its line diagram, with every voltage and current checked.">
  <title>Solar Farm Line Diagram</title>
  %SCRIPTS%
  %STYLES%
</head>
<body></body>
</html>
