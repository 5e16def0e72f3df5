<!doctype html>
<html lang="en">
<head>
  <meta charset="utf-8">
  <meta name="viewport" content="width=device-width, initial-scale=1">
  <title>Unmarked Jars at the Well</title>
  <meta name="description" content="A pouring riddle: deduce the sizes of unmarked jars, and then measure each camel's drink.">
  <link rel="icon" href="/icon.svg">
  %SCRIPTS%
  %STYLES%
</head>
<body></body>
</html>
