@import "stet/look";
@import "./styles/page.css";
@import "./styles/balance.css";
@import "./styles/window.css";

@palette { color: #f2b441; gray: cool }

/* Stained glass needs a dark room, so the page is dark on every device. */
:root {
  --night: #12101c;
  --lead: #0c0a12;
  --gold: #e8b923;
  --fair: #8dffb8;
  --stone: #262236;
  --ink: #f1ecfa;
  --faint: #aca5c2;
  --cat: #ffc44d;
  --dog: #d3f1ff;
  --font-heading: "Iowan Old Style", "Palatino Linotype", Palatino, Georgia, "Liberation Serif", serif;
  --radius: 10px;
}
