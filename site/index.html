<!doctype html>
<html lang="en">
<head>
  <meta charset="utf-8">
  <meta name="viewport" content="width=device-width, initial-scale=1">
  <title>Circus School Daybook</title>
  <meta name="description" content="A traveling teacher’s log of lessons, which finds the children who can catch up together.">
  <link rel="icon" href="/tent.svg">
  %SCRIPTS%
  %STYLES%
</head>
<body></body>
</html>
