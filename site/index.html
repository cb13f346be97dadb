<!doctype html>
<html lang="en">
<head>
  <meta charset="utf-8">
  <meta name="viewport" content="width=device-width, initial-scale=1">
  <title>Heating Curve for Cold Days</title>
  <meta name="description" content="Find how cool a district heating network can run, and which building sets the limit.">
  %SCRIPTS%
  %STYLES%
</head>
<body></body>
</html>
