<!doctype html>
<html lang="en">
<head>
  <meta charset="utf-8">
  <meta name="viewport" content="width=device-width, initial-scale=1">
  <meta name="description" content="A road trip game: six exposures, forty miles of roadside wonders, and no turning back.">
  <meta name="theme-color" content="#33222b">
  <link rel="icon" href="/icon.svg">
  <title>Six Photos Left</title>
  %SCRIPTS%
  %STYLES%
</head>
<body></body>
</html>
