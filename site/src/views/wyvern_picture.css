.wyvern, .feet-in-front { --hide: #e8553d; --limb: #c93f33; --skin: #ffab5c; stroke-linecap: round; stroke-linejoin: round; }
.far { --limb: #922c35; --skin: #d9744a; }

.hide { fill: var(--hide); }
.limb, .bone { fill: none; stroke: var(--limb); }
.scales { fill: none; stroke: var(--limb); stroke-width: 1.2; }
.skin { fill: var(--skin); fill-opacity: 0.95; }
.belly { fill: #ffdca3; }
.spikes { fill: #ffc857; }
.horn, .tooth { fill: #fff4dc; }
.horn.dim { fill: #d8c4b0; }
.claws { fill: none; stroke: #4a1c2b; stroke-width: 0.11; }
.mouth { fill: #6b1830; }
.eye { fill: #fff08a; }
.pupil { fill: #3b1424; }
.eyelid { fill: none; stroke: #5a1826; stroke-width: 1.8; }
.snore { fill: none; stroke: #fff6e0; stroke-width: 0.17; }
