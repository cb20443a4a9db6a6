<!doctype html>
<html lang="en">
<head>
  <meta charset="utf-8">
  <meta name="viewport" content="width=device-width, initial-scale=1">
  <meta name="description" content="See how many clicks each page of a site lies from home, what retiring one would strand, and which redirects can be shortened.">
  <title>Clicks From Home</title>
  %SCRIPTS%
  %STYLES%
</head>
<body></body>
</html>
