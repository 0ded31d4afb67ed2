<!doctype html>
<html lang="en">
<head>
  <meta charset="utf-8">
  <meta name="viewport" content="width=device-width, initial-scale=1">
  <title>Forms That Come Apart</title>
  <meta name="description" content="Build paper surveys whose answers go to different custodians on separate tear-off parts.">
  <link rel="icon" href="/logo.svg">
  %SCRIPTS%
  %STYLES%
</head>
<body></body>
</html>
