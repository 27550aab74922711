.rock { --ink: #0005; position: relative; print-color-adjust: exact }

.rock-sandstone {
  background: radial-gradient(var(--ink) 0.7px, #0000 1.1px) 0 0 / 6px 6px,
    radial-gradient(var(--ink) 0.7px, #0000 1.1px) 3px 3px / 6px 6px #e3b869;
}
.rock-mudstone {
  background: conic-gradient(at 60% 1px, #0000 75%, var(--ink) 0) 0 1px / 12px 8px,
    conic-gradient(at 60% 1px, #0000 75%, var(--ink) 0) 6px 5px / 12px 8px #8f9a86;
}
.rock-limestone, .rock-chalk {
  background: linear-gradient(var(--ink) 1px, #0000 0) 0 0 / 14px 6px,
    conic-gradient(at 1px 50%, #0000 75%, var(--ink) 0) 3px 0 / 14px 12px,
    conic-gradient(at 1px 50%, #0000 75%, var(--ink) 0) 10px 6px / 14px 12px #a3c2d1;
}
.rock-chalk { --ink: #0002; background-color: #f3efe0 }
.rock-conglomerate {
  background: radial-gradient(#ecd5b3 2.4px, var(--ink) 3px, #0000 3.6px) 0 0 / 12px 12px,
    radial-gradient(var(--ink) 1.2px, #0000 1.8px) 6px 6px / 12px 12px #c07c4a;
}
.rock-coal { background: repeating-linear-gradient(#fff2 0 1px, #0000 0 5px) #34312f }
.rock-evaporite {
  background: repeating-linear-gradient(45deg, #0003 0 1px, #0000 0 6px),
    repeating-linear-gradient(-45deg, #0003 0 1px, #0000 0 6px) #edbfc4;
}
.rock-igneous {
  background: conic-gradient(from -25deg at 50% 40%, var(--ink) 50deg, #0000 0) 0 2px / 9px 9px #c9604f;
}
.rock-metamorphic {
  background: radial-gradient(circle at 50% 100%, #0000 5px, var(--ink) 6px, #0000 7px) 0 0 / 11px 7px #a590bd;
}
.rock-other { background: #bdb3a5 }

.swatch { display: inline-block; flex: none; width: 2rem; height: 2rem; border-radius: 4px; box-shadow: inset 0 0 0 1px #0003 }

.period { display: inline-flex; align-items: center; gap: 0.4em }
.period > span { width: 0.7em; height: 0.7em; border-radius: 2px; box-shadow: inset 0 0 0 1px #8886 }

/* The shading makes a flat band look like part of a cylinder. */
.strip .rock::after, .log .rock::after {
  content: ""; position: absolute; inset: 0; border-radius: inherit;
  background: linear-gradient(var(--across), #0003, #fff4 30%, #0000 55%, #0005);
}

.strip { --across: to bottom; display: flex; flex: none; gap: 1px; width: 7rem; height: 1.5rem; border-radius: 5px / 50%; overflow: hidden }
.strip .rock { flex: 1 }

.log { --across: to right; display: grid; gap: 2px; margin: 0; padding: 0; list-style: none }
.log li { display: grid; grid-template-columns: 4.5rem 1fr auto; gap: 1rem; align-items: center; min-height: 5rem; margin: 0 }
.log .rock { align-self: stretch }
.log li:first-child .rock { border-top-left-radius: 50% 8px; border-top-right-radius: 50% 8px }
.log li:last-child .rock { border-bottom-left-radius: 50% 8px; border-bottom-right-radius: 50% 8px }
