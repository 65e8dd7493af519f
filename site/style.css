@import "stet/look";
@palette { color: #e8a93a; gray: warm }

html, body { margin: 0; height: 100%; overflow: hidden; background: #141c12; }
canvas { position: fixed; inset: 0; width: 100%; height: 100%; touch-action: none; }
.no-gpu { position: fixed; inset: 45% 0 auto; text-align: center; }
