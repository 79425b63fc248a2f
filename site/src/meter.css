.bronze { --metal: #c47a3d }
.silver { --metal: #a3adb8 }
.gold { --metal: #f0b90f }

#score small { margin: 0 auto 0 0.4rem; color: var(--muted-foreground) }
#score b { color: var(--leaf); font: 700 2.2rem / 1 var(--font-heading) }

.track { position: relative; height: 14px; margin: 0.4rem 0 0.6rem; border-radius: 7px; background: var(--rule) }
.filled { height: 100%; border-radius: inherit; background: #5aa846 }
.spoiled .filled { background: repeating-linear-gradient(-45deg, #d9695b 0 6px, #e88b7d 6px 12px) }

.track i {
  position: absolute;
  inset-block: -4px;
  width: 6px;
  translate: -50%;
  border: 1px solid var(--panel);
  border-radius: 3px;
  background: var(--metal);
}

.targets { display: flex; justify-content: space-between; margin: 0; padding: 0; font-size: 0.85rem }
.targets li { display: flex; gap: 0.3rem; align-items: center; margin: 0; color: var(--muted-foreground) }
.goal { color: var(--muted-foreground); font-size: 0.85rem; line-height: 1.6 }

.ribbon { flex: none; width: 1.2em; height: 1.6em }
.tails { fill: color-mix(in srgb, var(--metal) 78%, black) }
.petal { fill: var(--metal) }
.face { fill: color-mix(in srgb, var(--metal) 50%, white); stroke: color-mix(in srgb, var(--metal) 78%, black) }

@media (max-width: 760px) {
  #score b { font-size: 1.6rem }
}
