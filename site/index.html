<!doctype html>
<html lang="en">
<head>
  <meta charset="utf-8">
  <meta name="viewport" content="width=device-width, initial-scale=1">
  <meta name="description" content="A campfire puzzle. Nudge the logs so that they burn through and collapse into a level rest for the kettle.">
  <meta name="theme-color" content="#15100e">
  <link rel="icon" href="/icon.svg">
  <title>Let the Fire Settle</title>
  %SCRIPTS%
  %STYLES%
</head>
<body></body>
</html>
