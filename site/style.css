@import "stet/look";

@palette { color: #e9b44c }

:root {
  --font-heading: Rockwell, "Roboto Slab", Georgia, serif;
  --radius: 10px;
}

body { background: #0a0a22 }

.game { position: fixed; inset: 0; overflow: hidden }
.game > canvas { position: absolute; inset: 0; width: 100%; height: 100% }
