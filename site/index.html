<!doctype html>
<html lang="en">
<head>
  <meta charset="utf-8">
  <meta name="viewport" content="width=device-width, initial-scale=1">
  <title>Ice Cream Cart Politics</title>
  <meta name="description" content="Paint a crowd on a beach, move the ice cream carts, and see how voting rules reward the middle or the edges.">
  <link rel="icon" href="/icon.svg">
  %SCRIPTS%
  %STYLES%
</head>
<body></body>
</html>
