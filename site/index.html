<!doctype html>
<html lang="en">
<head>
  <meta charset="utf-8">
  <meta name="viewport" content="width=device-width, initial-scale=1">
  <title>Columns That Fall Upward</title>
  <meta name="description" content="A puzzle. Topple stone columns, run their falls backward in other directions, and put a ruined temple back in order.">
  <link rel="icon" href="/icon.svg">
  %SCRIPTS%
  %STYLES%
</head>
<body></body>
</html>
