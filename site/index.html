<!doctype html>
<html lang="en">
<head>
  <meta charset="utf-8">
  <meta name="viewport" content="width=device-width, initial-scale=1">
  <title>One Drop of Pond</title>
  <meta name="description" content="Slide and focus a microscope through a living drop of water, and build sharp portraits of its creatures.">
  %SCRIPTS%
  %STYLES%
</head>
<body></body>
</html>
