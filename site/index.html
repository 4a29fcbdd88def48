<!doctype html>
<html lang="en">
<head>
  <meta charset="utf-8">
  <meta name="viewport" content="width=device-width, initial-scale=1">
  <meta name="description" content="A practice relief desk that suggests matches between shelter arrivals and relatives' inquiries, and shares a location only with consent.">
  <link rel="icon" href="/icon.svg">
  <title>Family Reunification Desk</title>
  %SCRIPTS%
  %STYLES%
</head>
<body></body>
</html>
