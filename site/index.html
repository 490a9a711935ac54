<!doctype html>
<html lang="en">
<head>
  <meta charset="utf-8">
  <meta name="viewport" content="width=device-width, initial-scale=1">
  <meta name="description" content="A deduction puzzle. Trace three smugglers across six hourly sea charts, knowing that they never left the fog.">
  <meta name="theme-color" content="#16314a">
  <link rel="icon" href="/icon.svg">
  <title>Boats Inside the Fog</title>
  %SCRIPTS%
  %STYLES%
</head>
<body></body>
</html>
