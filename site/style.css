@import "stet/look";

@palette { color: #ffc629 }

:root {
  --night: #170d2b;
  --yellow: #ffc629;
  --tape: repeating-linear-gradient(135deg, #e5232f 0 9px, #ffc629 0 18px, #0b9a55 0 27px, #ffc629 0 36px);
  --radius: 10px;
  --font-heading: "Rockwell", "Georgia", "DejaVu Serif", serif;
}

/* The panel takes its colors from the night sky. */
main.dark {
  --background: var(--night);
  --foreground: #fff8e7;
  --card: #241641;
  --muted: #2c1c4d;
  --secondary: #33215a;
  --accent: #3f2a6d;
  --popover: #241641;
  --muted-foreground: #c2b4dd;
  --border: #43306b;
}

body { margin: 0; background: var(--night) }

/* No track is sized by what's in it, or each change to a count would repaint the whole picture. */
main { display: grid; grid-template: minmax(0, 1fr) / minmax(0, 1fr) 360px; height: 100dvh }

/* The panel's edge is a strip of the same tape that's on the bumper. */
aside {
  display: flex;
  flex-direction: column;
  gap: 14px;
  padding: 18px 20px 12px;
  overflow-y: auto;
  background: var(--night);
  border-left: 8px solid;
  border-image: var(--tape) 8;
}

h1 { margin: 0; color: var(--yellow); font-size: 1.55rem; line-height: 1.15 }
aside > header p { margin: 6px 0 0; color: var(--muted-foreground); font-size: 0.9rem }

/* On a narrow screen the truck stays at the top, and the panel scrolls beneath it. */
@media (max-width: 820px) and (orientation: portrait) {
  main { grid-template: min(102vw, 55dvh) minmax(0, 1fr) / minmax(0, 1fr) }
  aside { border-left: 0; border-top: 8px solid; border-image: var(--tape) 8; padding: 14px 16px }
  h1 { font-size: 1.2rem }
}

@media (max-width: 900px) and (orientation: landscape) {
  main { grid-template-columns: minmax(0, 1fr) 320px }
}

.lettering { font-family: var(--font-heading); font-weight: 700; text-anchor: middle; text-rendering: geometricPrecision }

.urdu {
  font-family: "Noto Nastaliq Urdu", "Urdu Typesetting", "Geeza Pro", sans-serif;
  font-weight: 700;
  text-anchor: middle;
  text-rendering: geometricPrecision;
}

.segmented { display: flex; width: 100% }
.segmented > button { flex: 1 }

[role="tablist"] { flex: none }
[role="tab"] { flex: 1; justify-content: center; font-size: 1rem }
[role="tabpanel"] { margin: 0; padding: 0 }

/* Notices go over the sky, where they cover no controls. */
.toasts { --toasts-inset: 1rem auto auto 1rem }

@media (max-height: 920px) and (orientation: landscape) {
  aside { gap: 6px; padding-block: 10px 6px }
  aside > header p { display: none }
  h1 { font-size: 1.15rem }
}
