<!doctype html>
<html lang="en">
<head>
  <meta charset="utf-8">
  <meta name="viewport" content="width=device-width, initial-scale=1">
  <meta name="description" content="Choose between small imagined futures, and get a fortune made of what you kept preferring.">
  <meta name="theme-color" content="#120e24">
  <link rel="icon" href="/icon.svg">
  <title>A Kaleidoscope of Somedays</title>
  %SCRIPTS%
  %STYLES%
</head>
<body></body>
</html>
