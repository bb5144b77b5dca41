@import "stet/look";

@palette { color: #1f6f5c; gray: warm }

:root {
  --radius: 8px;
  --font-heading: "Iowan Old Style", "Palatino Linotype", Palatino, Charter, Georgia, serif;
  --paper: light-dark(#fffdf8, #191a18);
  --margin-paper: light-dark(#f6f2e8, #212320);
  --wash: light-dark(#e3efe8, #263b34);
  --repeat-wash: light-dark(#fde3c8, #55341a);
  --repeat-ink: light-dark(#8a3c00, #ffc999);
}

/* The states' colors follow Okabe and Ito's, which color-blind readers can tell apart. */
[data-state="0"] { --state: light-dark(#a3adb3, #69747c); --tile: light-dark(#e6e8e6, #33383a); --on-tile: light-dark(#59636a, #aab3b8) }
[data-state="1"] { --state: #ee8a1f; --tile: var(--state); --on-tile: #2b1500 }
[data-state="2"] { --state: #12a583; --tile: var(--state); --on-tile: #00231a }
[data-state="3"] { --state: light-dark(#1667b8, #2f74c9); --tile: var(--state); --on-tile: #fff }
[data-state="4"] { --state: #d983b5; --tile: var(--state); --on-tile: #350a23 }
[data-state="5"] { --state: #e3cf2a; --tile: var(--state); --on-tile: #2e2900 }
[data-state="6"] { --state: #6cc3f0; --tile: var(--state); --on-tile: #032638 }
[data-state="7"] { --state: #a8321b; --tile: var(--state); --on-tile: #fff }

.swatch {
  display: inline-grid;
  flex: none;
  place-items: center;
  box-sizing: border-box;
  width: 20px;
  height: 20px;
  border-radius: 5px;
  background: var(--tile);
  color: var(--on-tile);
  font-size: 11px;
  font-weight: 600;
  line-height: 1;
  print-color-adjust: exact;
}

.swatch[data-state="unknown"] {
  border: 1.5px dashed var(--muted-foreground);
  background: none;
  color: var(--muted-foreground);
}

.named-swatch { display: inline-flex; align-items: center; gap: 6px }

.app { display: flex; flex-direction: column; height: 100dvh; background: var(--paper) }
.app > main { flex: 1; min-height: 0 }

.top-bar {
  display: flex;
  flex-wrap: wrap;
  align-items: center;
  gap: 6px;
  padding: 8px 20px;
  border-bottom: 1px solid var(--border);
  background: var(--margin-paper);
}

.top-bar h1 { display: flex; align-items: center; gap: 8px; margin: 0 auto 0 0; font-size: 1.3rem }
.top-bar h1 svg { color: var(--primary-text); rotate: 90deg }
