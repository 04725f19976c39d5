<!doctype html>
<html lang="en">
<head>
  <meta charset="utf-8">
  <meta name="viewport" content="width=device-width, initial-scale=1">
  <title>Same Statistics, Different Dolphin</title>
  <meta name="description" content="Coax a scatterplot into any shape, while its means, spreads and correlation hold still.">
  %SCRIPTS%
  %STYLES%
</head>
<body></body>
</html>
