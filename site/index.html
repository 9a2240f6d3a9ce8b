<!doctype html>
<html lang="en">
<head>
  <meta charset="utf-8">
  <meta name="viewport" content="width=device-width, initial-scale=1">
  <meta name="description" content="Recovers the outline of a pasted product description, and folds it to suit a phone.">
  <title>Listing Outline</title>
  %SCRIPTS%
  %STYLES%
</head>
<body></body>
</html>
