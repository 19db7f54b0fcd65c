<!doctype html>
<html lang="en">
<head>
  <meta charset="utf-8">
  <meta name="viewport" content="width=device-width, initial-scale=1">
  <meta name="description" content="Paint one repeat of a variegated yarn, and find the blanket widths where it pools into diamonds or stripes.">
  <link rel="icon" href="/icon.svg">
  <title>Yarn Pooling</title>
  %SCRIPTS%
  %STYLES%
</head>
<body></body>
</html>
