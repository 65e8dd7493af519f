@import "stet/look";
@palette { color: #e8a93a; gray: warm }

html, body { margin: 0; height: 100%; overflow: hidden; background: #141c12; }
canvas { position: fixed; inset: 0; width: 100%; height: 100%; touch-action: none; cursor: crosshair; }
.no-gpu { position: fixed; inset: 45% 0 auto; text-align: center; }

.glass {
  color: #f3eedc;
  background: rgb(20 27 17 / 0.84);
  border: 1px solid rgb(243 238 220 / 0.14);
  border-radius: 14px;
  box-shadow: 0 4px 18px rgb(0 0 0 / 0.3);
}

.toolbar {
  position: fixed;
  inset: auto 14px 14px;
  display: grid;
  grid-template: "hint hint hint" "pace tools views" / 1fr auto 1fr;
  align-items: end;
  gap: 8px;
  pointer-events: none;
}
.toolbar [role="group"] { display: flex; gap: 2px; padding: 4px; pointer-events: auto; }
.toolbar button { color: inherit; border-radius: 10px; }
.toolbar button[aria-pressed="true"] { color: #241a06; background: #f0b64a; }
.hint { grid-area: hint; justify-self: center; margin: 0; padding: 4px 12px; font-size: 13px; text-align: center; }
.tools { grid-area: tools; }
.toasts { --toasts-inset: auto 14px 70px auto; }
.pace { grid-area: pace; justify-self: start; }
.views { grid-area: views; justify-self: end; }
