.scoreboard, .notices { position: absolute; pointer-events: none; }

/* In a very low scene the notices can stack up this far, and mustn't hide a figure. */
.scoreboard { z-index: 1; top: 1.25rem; left: 1.25rem; width: 16rem; padding: 0.5rem 0.75rem 0.7rem; background: #10172f99; border-radius: 0.75rem; }
dl { display: flex; flex-wrap: wrap; justify-content: space-between; margin: 0; }
dt { font-size: 0.8rem; color: var(--mist); white-space: nowrap; }
dd { margin: 0; font-size: 1.6rem; line-height: 1.15; font-variant-numeric: tabular-nums; }
.score { min-width: 2.6em; text-align: center; }
.score dd { color: #ffd97a; }
.strength { text-align: right; }
.short dt, .short dd { color: var(--ember); }

.pips { display: flex; gap: 0.2rem; margin-top: 0.3rem; }
.pips > div { flex: 1; height: 0.5rem; overflow: hidden; background: #3b4a82; border-radius: 1rem; }
.pips div div { height: 100%; background: #4b8f9b; }
.pips div .full { background: var(--teal); }

/* These go below the blades and above the village. */
.notices { inset: auto 0 calc(10 * var(--meter)); display: flex; flex-wrap: wrap; justify-content: center; gap: 0.25rem; }
.notices p { margin: 0; padding: 0.15em 0.7em; font-weight: 600; color: var(--night); border-radius: 1em; }
.aim, .coming { background: var(--cream); }
.refusal { background: var(--ember); }

@container (max-width: 34rem) {
  .scoreboard { --margin: 0.4rem; top: var(--margin); left: var(--margin); width: clamp(var(--heading-room) - var(--margin), 100% - var(--tools-room) - 2 * var(--margin), 12rem); padding: 0.2rem 0.35rem 0.35rem; }
  dt { font-size: 0.65rem; }
  dd { font-size: 1.05rem; }
  .pips { margin-top: 0.15rem; }
  .pips > div { height: 0.35rem; }
  .notices { font-size: 0.75rem; }
}
