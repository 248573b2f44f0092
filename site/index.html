<!doctype html>
<html lang="en">
<head>
  <meta charset="utf-8">
  <meta name="viewport" content="width=device-width, initial-scale=1">
  <title>Wearing the Whole Suitcase</title>
  <meta name="description" content="Waddle, bounce and roll through an airport in thirty layers of clothing.">
  %SCRIPTS%
  %STYLES%
</head>
<body></body>
</html>
