<!doctype html>
<html lang="en">
<head>
  <meta charset="utf-8">
  <meta name="viewport" content="width=device-width, initial-scale=1">
  <title>Room for One More</title>
  <meta name="description" content="Fit passengers and parcels into a Haitian tap-tap. Everyone helps, and that is the trouble.">
  %SCRIPTS%
  %STYLES%
</head>
<body></body>
</html>
