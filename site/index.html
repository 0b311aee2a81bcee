<!doctype html>
<html lang="en">
<head>
  <meta charset="utf-8">
  <meta name="viewport" content="width=device-width, initial-scale=1">
  <title>Kudzu Takes the Bus</title>
  <meta name="description" content="A one-key rhythm game. Silence an old school bus, and frogs and crickets sing your taps back.">
  <meta name="theme-color" content="#0d2119">
  <link rel="icon" href="/leaf.svg">
  %SCRIPTS%
  %STYLES%
</head>
<body></body>
</html>
