<!doctype html>
<html lang="en">
<head>
  <meta charset="utf-8">
  <meta name="viewport" content="width=device-width, initial-scale=1">
  <title>Two Scrapers, One Griddle</title>
  <meta name="description" content="A kottu roti puzzle. Chop and sweep until every serving is the same, and then hear it played back.">
  <link rel="icon" href="/icon.svg">
  %SCRIPTS%
  %STYLES%
</head>
<body></body>
</html>
