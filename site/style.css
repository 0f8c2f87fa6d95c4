@import "stet/look";
@import "./styles/figures.css";
@import "./styles/pickers.css";

@palette { color: #a8432a; gray: warm }

:root {
  --ink: #3b2a22;
  --paper: #fffaef;
  --font-sans: "Iowan Old Style", "Palatino Linotype", Palatino, Georgia, "Liberation Serif", serif;
  --font-heading: var(--font-sans);
  --font-size: 17px;
  --radius: 10px;
}

body { background: #f7ecd6; color: var(--ink) }
