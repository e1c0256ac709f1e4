.play { display: grid; gap: 10px }

.move {
  display: flex;
  gap: 14px;
  height: auto;
  padding: 10px 14px;
  color: #fff;
  text-align: left;
  background: var(--enamel);
  border: 0;
  outline-offset: 2px;
  box-shadow: inset 0 0 0 3px var(--enamel), inset 0 0 0 4px #ffffff70;
}

.move:hover { filter: brightness(1.12) }
.move[aria-pressed="true"] { box-shadow: inset 0 0 0 3px var(--yellow) }
.move :global(svg) { width: 24px; height: 24px }
.move span { display: grid; flex: 1; line-height: 1.3 }
.move strong { font: 700 1.05rem/1.3 var(--font-heading) }
.move small { color: inherit; font-size: 0.8rem; font-weight: 400 }
.move :global(kbd kbd) { color: #fff; background: #00000038; border-color: transparent }

.press { --enamel: #c81a2b }
.brush { --enamel: #077a44 }
.drive { --enamel: #1652c7 }

.tangles { display: flex; align-items: center; justify-content: space-between; font-size: 0.9rem }

@media (hover: none) {
  .move :global(kbd) { display: none }
}

.about { margin: 0; color: var(--muted-foreground); font-size: 0.85rem }

/* In a short window, the room is better spent on the controls. */
@media (max-height: 760px) and (orientation: landscape) {
  .about { display: none }
}
