<!doctype html>
<html lang="en">
<head>
  <meta charset="utf-8">
  <meta name="viewport" content="width=device-width, initial-scale=1">
  <title>App Branding Intake</title>
  <meta name="description" content="Try your colors and wording on an ordering app, and hand over branding that works.">
  %SCRIPTS%
  %STYLES%
</head>
<body></body>
</html>
