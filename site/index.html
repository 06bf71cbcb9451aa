<!doctype html>
<html lang="en">
<head>
  <meta charset="utf-8">
  <meta name="viewport" content="width=device-width, initial-scale=1">
  <meta name="description" content="Corner a fleeing word with two ushers of your own, when everyone moves by changing a single letter.">
  <meta name="theme-color" content="#12332a">
  <title>The Reluctant Speaker</title>
  <link rel="icon" href="icon.svg">
  %SCRIPTS%
  %STYLES%
</head>
<body></body>
</html>
