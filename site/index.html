<!doctype html>
<html lang="en">
<head>
  <meta charset="utf-8">
  <meta name="viewport" content="width=device-width, initial-scale=1">
  <meta name="description" content="Choose which singer goes home at each doorstep, and leave one voice able to finish the carol alone.">
  <title>One Fewer Caroler</title>
  <link rel="icon" href="/lantern.svg">
  %SCRIPTS%
  %STYLES%
</head>
<body></body>
</html>
