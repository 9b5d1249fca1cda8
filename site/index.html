<!doctype html>
<html lang="en">
<head>
  <meta charset="utf-8">
  <meta name="viewport" content="width=device-width, initial-scale=1">
  <title>Certified Cocoa Balance</title>
  <meta name="description" content="Follow certified cocoa through roasting and pressing, and see how much chocolate may carry the claim.">
  <link rel="icon" href="/icon.svg">
  %SCRIPTS%
  %STYLES%
</head>
<body></body>
</html>
