@import "stet/look";
@import "./styles/drawing.css";
@import "./styles/editor.css";

@palette { color: #1f4e8c; gray: warm; buttons: ink }

:root {
  --radius: 4px;
  --font-manual: "DIN Condensed", Bahnschrift, "Roboto Condensed", "Arial Narrow", "Liberation Sans Narrow", sans-serif;
  --font-sans: "Helvetica Neue", "Segoe UI", Roboto, Arial, sans-serif;
  --font-serif: Charter, "Sitka Text", Cambria, Georgia, "Liberation Serif", serif;
  --caption: 700 0.75rem/1.3 var(--font-manual);

  /* Each color has one meaning, in the editor and on the sheet alike. */
  --paper: #fffdf7;
  --ink: #1c1a17;
  --faint-ink: #6a645a;
  --desk: light-dark(#d9d4c8, #2b2926);
  --cited: light-dark(#1f4e8c, #9cc3f7);
  --cited-wash: light-dark(#dfeafa, #203652);
  --breach: light-dark(#b92d14, #ff9a85);
  --breach-wash: light-dark(#fdebe4, #47211a);
  --flag: light-dark(#7d5200, #f5c95c);
  --flag-edge: #e8a900;
  --flag-wash: light-dark(#fff3c9, #3a2f10);
  --settled: light-dark(#1d6b3f, #7fd6a2);
}

@media screen {
  .page { display: flex; flex-direction: column; height: 100dvh; }
}

@page { margin: 16mm; }
