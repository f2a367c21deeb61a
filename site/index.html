<!doctype html>
<html lang="en">
<head>
  <meta charset="utf-8">
  <meta name="viewport" content="width=device-width, initial-scale=1">
  <title>Keeping the Search Fresh</title>
  <meta name="description" content="Watch a crawler learn which pages of a manual change, and spend its visits where stale results would mislead the most readers.">
  %SCRIPTS%
  %STYLES%
</head>
<body></body>
</html>
