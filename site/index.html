<!doctype html>
<html lang="en">
<head>
  <meta charset="utf-8">
  <meta name="viewport" content="width=device-width, initial-scale=1, interactive-widget=resizes-content">
  <meta name="description" content="Learn a speech or a poem as its words fade, each at its own pace.">
  <title>A Passage by Heart</title>
  %SCRIPTS%
  %STYLES%
</head>
<body></body>
</html>
