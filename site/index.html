<!doctype html>
<html lang="en">
<head>
  <meta charset="utf-8">
  <meta name="viewport" content="width=device-width, initial-scale=1">
  <title>Wyvern on the Turbine</title>
  <meta name="description" content="Spin a wind turbine with a drowsy wyvern aboard.">
  <meta name="theme-color" content="#10172f">
  <link rel="icon" href="/favicon.svg">
  %SCRIPTS%
  %STYLES%
</head>
<body></body>
</html>
