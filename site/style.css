@import "stet/look";

@palette { color: #ffc629 }

:root {
  --night: #170d2b;
  --radius: 10px;
  --font-heading: "Rockwell", "Georgia", "DejaVu Serif", serif;
}

body { margin: 0; background: var(--night) }

main { display: grid; height: 100dvh }

.lettering { font-family: var(--font-heading); font-weight: 700; text-anchor: middle }

.urdu {
  font-family: "Noto Nastaliq Urdu", "Urdu Typesetting", "Geeza Pro", sans-serif;
  font-weight: 700;
  text-anchor: middle;
}
