@import "stet/look";
@palette { color: #e8a93a; gray: warm }

html, body { margin: 0; height: 100%; overflow: hidden; background: #141c12; }
.surface { touch-action: none; -webkit-user-select: none; user-select: none; pointer-events: auto; }
.stage { position: fixed; inset: 0; cursor: crosshair; }
canvas { display: block; width: 100%; height: 100%; }
.no-gpu { position: fixed; inset: 45% 0 auto; text-align: center; }

.glass {
  color: #f3eedc;
  background: rgb(20 27 17 / 0.84);
  border: 1px solid rgb(243 238 220 / 0.14);
  border-radius: 14px;
  box-shadow: 0 4px 18px rgb(0 0 0 / 0.3);
}

/* The card gets the height that the controls leave. */
.card-and-controls {
  position: fixed;
  inset: 14px;
  display: flex;
  flex-direction: column;
  gap: 8px;
  pointer-events: none;
}

.toolbar {
  margin-top: auto;
  display: grid;
  grid-template: "hint hint hint" "pace tools views" / 1fr auto 1fr;
  align-items: end;
  gap: 8px;
}
.toolbar [role="group"] { display: flex; gap: 2px; padding: 4px; pointer-events: auto; }
.toolbar button { color: inherit; border-radius: 10px; }
.toolbar button[aria-pressed="true"] { color: #241a06; background: #f0b64a; }
.hint { grid-area: hint; justify-self: center; max-width: calc(100% - 280px); padding: 4px 12px; font-size: 13px; text-align: center; }
.tools { grid-area: tools; }
.toasts { --toasts-inset: auto 14px 130px auto; }
.pace { grid-area: pace; justify-self: start; }
.views { grid-area: views; justify-self: end; }
.maps { grid-area: 1 / 3; justify-self: end; }

.masthead { position: fixed; top: 14px; left: 14px; width: 300px; padding: 12px 16px; }
.masthead h1, .mound-card h2 { margin: 0; font: 600 20px/1.25 Georgia, "Times New Roman", serif; color: #ffe2a6; }
dl, dd { margin: 0; }
dd { font-variant-numeric: tabular-nums; }
dt { font-weight: 400; color: #c4c8b0; }
.tally { display: flex; justify-content: space-between; margin-top: 6px; }
.tally dt { font-size: 11px; }
.tally dd { font-size: 17px; line-height: 1.2; }
.news { margin: 8px 0 0; padding: 7px 0 0; border-top: 1px solid rgb(243 238 220 / 0.14); list-style: none; font-size: 12px; }
.news li { margin: 0; }
.news li + li { color: #aab098; }

.supply-map { position: fixed; inset: 0; width: 100%; height: 100%; pointer-events: none; stroke-linecap: round; stroke-linejoin: round; }
.line { fill: #6ff0dc; stroke: #6ff0dc; stroke-width: 1.3; }
.line .casing { stroke: rgb(6 30 28 / 0.45); stroke-width: 3.2; }
.line.aimed { stroke-width: 3; }
.line.aimed .casing { stroke-width: 5.5; }
.arrows { opacity: 0.88; }
.arrow { fill: #ffd45e; stroke: #3a2204; stroke-width: 2.4; paint-order: stroke; }
.label rect { fill: #2b1c06; stroke: #ffd45e; stroke-width: 1; }
.label line { stroke: #ffd45e; stroke-width: 1.5; }
.label text { font-weight: 700; fill: #fff0c2; text-anchor: middle; dominant-baseline: central; }

#tree-note {
  width: max-content;
  min-width: 160px;
  padding: 7px 12px 8px;
  font-size: 12px;
  color: #f3eedc;
  background: #141b11;
  border: 1px solid rgb(111 240 220 / 0.55);
  border-radius: 10px;
  pointer-events: none;
}
#tree-note header { display: flex; justify-content: space-between; align-items: baseline; gap: 16px; }
#tree-note b { font: 600 16px/1.25 Georgia, "Times New Roman", serif; color: #9ff7e8; }
#tree-note p { margin: 2px 0; font-size: 11px; color: #aab098; }
#tree-note ul, #tree-note li { margin: 0; padding: 0; }

.signs { position: fixed; inset: 0; overflow: clip; pointer-events: none; }
.sign {
  position: absolute;
  top: 3px;
  left: 0;
  transform: translateX(-50%);
  width: auto;
  padding: 1px 8px 4px;
  overflow: hidden;
  font-size: 11px;
  line-height: 15px;
  white-space: nowrap;
  color: #f8f2e0;
  background: rgb(20 27 17 / 0.72);
  border-radius: 6px;
  cursor: pointer;
  transition: none;
  will-change: translate;
  pointer-events: auto;
}
.sign.ruin { z-index: -1; padding-block: 1px 2px; font-style: italic; font-weight: 400; color: #cfd4bc; background: rgb(20 27 17 / 0.55); }
.sign[aria-pressed="true"] { color: #f8f2e0; background: #145a86; }
.gauge { position: absolute; inset: auto 0 0; height: 3px; background: #ffb62e; transform-origin: left; }

.sight {
  position: fixed;
  top: -8px;
  left: -8px;
  box-sizing: border-box;
  width: 16px;
  height: 16px;
  border: 2px solid #fff;
  border-radius: 50%;
  box-shadow: 0 0 0 2px #141c12;
  pointer-events: none;
}

.mound-card {
  align-self: end;
  display: flex;
  flex-direction: column;
  width: 250px;
  min-height: 0;
  padding-bottom: 8px;
  overflow: hidden;
  font-size: 13px;
  pointer-events: auto;
}
.mound-card header { display: flex; justify-content: space-between; align-items: center; padding: 10px 16px 0; }
/* It has room for two lines, so that a press doesn't move the rows. */
.send { flex: none; min-height: 36px; height: auto; margin: 6px 16px; padding: 2px 8px; font-size: 13px; line-height: 15px; white-space: normal; font-variant-numeric: tabular-nums; color: #241a06; background: #f0b64a; border: 0; border-radius: 10px; }
.send:hover { background: #ffcb68; }
.send[aria-disabled="true"] { opacity: 1; font-weight: 400; color: #ffe2a6; background: rgb(243 238 220 / 0.1); cursor: default; }
.to-go { white-space: nowrap; }
#figures {
  padding: 0 16px 4px;
  overflow-y: auto;
  overscroll-behavior: contain;
  scrollbar-width: thin;
  scrollbar-color: #8b9078 transparent;
  outline-offset: -3px;
}
.doing { margin: 0 0 6px; color: #8fd4ff; }
.mound-card dl { display: block; }
.mound-card dl div { display: flex; flex-wrap: wrap; justify-content: space-between; gap: 0; }
.mound-card h3 { margin: 8px 0 2px; padding-top: 7px; border-top: 1px solid rgb(243 238 220 / 0.14); font-size: 11px; font-weight: 400; color: #aab098; }
.supplies div + div { margin-top: 4px; }
.supplies dt, .supplies dt + dd { font-weight: 600; color: #ffe2a6; }
.shares { width: 100%; }
.shares ul, .shares li { margin: 0; padding: 0; list-style: none; }
.share { display: flex; justify-content: space-between; gap: 12px; width: 100%; padding: 1px 0 1px 12px; font: inherit; color: inherit; border-radius: 5px; }
button.share { cursor: pointer; }
button.share :first-child { text-decoration: underline rgb(243 238 220 / 0.35); text-underline-offset: 3px; }
button.share:hover { background: rgb(243 238 220 / 0.12); }
.share.gone { font-style: italic; color: #aab098; }
@media (pointer: coarse) { .mound-card .share { padding-block: 6px; } }

.guide { width: min(38rem, 100% - 2rem); font-size: 14px; }
.guide h2 { outline: none; }
.guide ul { margin: 0 0 12px; padding-left: 1.2em; }
.guide li { margin: 2px 0; }
.guide b { color: #ffe2a6; }
.guide dl.shortcuts { columns: 3; column-gap: 1.5rem; }

@media (width < 820px) {
  .masthead { top: 8px; left: 8px; width: min(300px, 100% - 16px); padding: 8px 12px; }
  .masthead h1 { font-size: 17px; }
  .news li + li { display: none; }
  .card-and-controls { inset: 8px; }
  .mound-card { width: min(360px, 100%); background: #141b11; }
  .toolbar { grid-template: "hint hint maps" "tools tools tools" "pace views views" / auto 1fr auto; gap: 6px; }
  .hint { max-width: none; }
  .toolbar button:not(.icon) { padding-inline: 9px; }
  .tools { justify-self: center; }
  .toasts { --toasts-inset: auto 8px 200px auto; }
}

@media (width < 820px) and (orientation: portrait) {
  .mound-card { max-height: calc(50dvh - 8px); }
}

@media (width < 340px) {
  .toolbar button:not(.icon) { padding-inline: 6px; }
}
