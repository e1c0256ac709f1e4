<!doctype html>
<html lang="en">
<head>
  <meta charset="utf-8">
  <meta name="viewport" content="width=device-width, initial-scale=1">
  <meta name="description" content="Bounce a decorated Karachi truck, and hear the fringe along its bumper swish, tangle and ring.">
  <meta name="theme-color" content="#170d2b">
  <link rel="icon" href="/icon.svg" type="image/svg+xml">
  <title>Chains on a Painted Truck</title>
  %SCRIPTS%
  %STYLES%
</head>
<body></body>
</html>
