<!doctype html>
<html lang="en">
<head>
  <meta charset="utf-8">
  <meta name="viewport" content="width=device-width, initial-scale=1">
  <title>Fool's Gold Lander</title>
  <meta name="description" content="Fly a prospector's lander, and tell gold from pyrite by how it handles.">
  <meta name="theme-color" content="#0a0a22">
  <link rel="icon" href="/icon.svg">
  %SCRIPTS%
  %STYLES%
</head>
<body></body>
</html>
