<!doctype html>
<html lang="en">
<head>
  <meta charset="utf-8">
  <meta name="viewport" content="width=device-width, initial-scale=1">
  <title>Judge at the Riverbank</title>
  <meta name="description" content="Call the finish of the zodiac river race, and find out what fools your eye.">
  %SCRIPTS%
  %STYLES%
</head>
<body></body>
</html>
