@import "stet/look";
@import "./styles/figures.css";
@import "./styles/room.css";
@import "./styles/pickers.css";
@import "./styles/cover.css";
@import "./styles/evening.css";
@import "./styles/verdicts.css";
@import "./styles/notes.css";
@import "./styles/ending.css";
@import "./styles/top_bar.css";

@palette { color: #a8432a; gray: warm }

:root {
  --ink: #3b2a22;
  --paper: #fffaef;
  --red: #a8321f;
  --blue: #2b6285;
  --green: #3d6d24;
  --font-sans: "Iowan Old Style", "Palatino Linotype", Palatino, Georgia, "Liberation Serif", serif;
  --font-heading: var(--font-sans);
  --font-size: 17px;
  --radius: 10px;
}

body, .book { background: #faf1dd; color: var(--ink) }
.book { min-height: 100dvh }
h1, h2, h3, p { margin: 0 }
button.large { height: auto; padding: .65rem 1.4rem; font-size: 1.15rem; white-space: normal }
