<!doctype html>
<html lang="en">
<head>
  <meta charset="utf-8">
  <meta name="viewport" content="width=device-width, initial-scale=1">
  <title>Parental Leave Application</title>
  <meta name="description" content="Plan two parents' leave under a sample Norwegian scheme, and see what changes if the baby comes early.">
  %SCRIPTS%
  %STYLES%
</head>
<body></body>
</html>
