<!doctype html>
<html lang="en">
<head>
  <meta charset="utf-8">
  <meta name="viewport" content="width=device-width, initial-scale=1">
  <title>The Old Penny Race</title>
  <meta name="description" content="A drafting game about runs of heads and tails, where patterns that look equally likely aren't.">
  <meta name="theme-color" content="#12372e">
  <link rel="icon" href="/penny.svg">
  %SCRIPTS%
  %STYLES%
</head>
<body></body>
</html>
