.tag { position: absolute; translate: -50% -50%; display: grid; justify-items: center; gap: 2px; pointer-events: none; user-select: none; white-space: nowrap; font-size: clamp(8px, 1.2cqw, 14px); line-height: 1.45; }
.landmark { padding: 0 0.5em; border-radius: 0.3em; background: #10141fc0; font: italic 1em/1.45 Georgia, serif; color: #f1ece0; }
.price { padding: 0 0.6em; border-radius: 1em; color: #1b1020; box-shadow: 0 1px 4px #0008; }
.automatic { background: #10141fe6; border: 1.5px dashed; color: white; }
.fullness { position: absolute; top: calc(100% + 2px); left: 50%; translate: -50%; padding: 0 0.5em; border-radius: 0.3em; background: white; color: #10141f; font-weight: 600; }
