/* It stays up in the sky, clear of the village and of any thumb that's still pressing buttons. */
:global(dialog.dawn) { width: 18.5rem; margin-block: clamp(0.5rem, 50vh - 9.5rem, 12vh) auto; padding: 1rem; text-align: center; color: var(--cream); background: var(--night); border: 1px solid var(--rule); }
:global(dialog.dawn)::backdrop { background: #10172f22; backdrop-filter: none; }

@media (min-width: 50rem), (orientation: landscape) {
  :global(dialog.dawn) { right: var(--panel-width); }
}

h2 { margin: 0; padding: 0; font-size: 0.95rem; color: var(--mist); outline: none; }
p, #dawn-result { margin: 0; }
.rank { font: italic 1.6rem / 1.3 var(--font-heading); color: var(--amber); }
.points b { font-size: 2.6rem; font-weight: 600; line-height: 1.2; color: #ffd97a; }
.record { color: var(--mist); }
.record strong { margin-right: 0.3rem; padding: 0.1em 0.6em; color: var(--night); background: var(--teal); border-radius: 1em; }

.choices { display: grid; grid-template-columns: repeat(auto-fit, minmax(7rem, 1fr)); gap: 0.5rem; margin-top: 0.9rem; }
.choices button { padding-inline: 0.4rem; white-space: nowrap; }
.choices button:not(.primary) { color: var(--cream); background: #24305c; }
