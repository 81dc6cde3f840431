<!doctype html>
<html lang="en">
<head>
  <meta charset="utf-8">
  <meta name="viewport" content="width=device-width, initial-scale=1">
  <title>The Tin Cheetah</title>
  <meta name="description" content="Wire a mechanical cheetah’s eyes to its legs and tail, and release it after six clockwork gazelles.">
  %SCRIPTS%
  %STYLES%
</head>
<body></body>
</html>
