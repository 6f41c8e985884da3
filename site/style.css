@import "stet/look";

@palette { color: #e6b450; gray: warm }

:root {
  --ink: #1f1114;
  --cream: #f7ecd2;
  --brass: #e6b450;
  --font-sans: "Times New Roman", "Liberation Serif", serif;
  --font-heading: var(--font-sans);
  --font-size: 17px;
  --radius: 4px;
}

.hall {
  position: fixed;
  inset: 0;
  overflow: hidden;
  background: var(--ink);
  color: var(--cream);
  user-select: none;
}

.stage {
  position: absolute;
  inset: 0;
  width: 100%;
  height: 100%;
  touch-action: none;
}
