<!doctype html>
<html lang="en">
<head>
  <meta charset="utf-8">
  <meta name="viewport" content="width=device-width, initial-scale=1">
  <title>Find the Planted Bugs</title>
  <meta name="description" content="Review a short program, mark its faults, and see how your marks match the instructor's and your classmates'.">
  <link rel="icon" href="./beetle.svg">
  %SCRIPTS%
  %STYLES%
</head>
<body></body>
</html>
