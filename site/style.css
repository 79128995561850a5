@import "stet/look";

@palette { color: #3f51c4 }

:root {
  --ink: #252456;
  --paper: #fffaf0;
  --lifted: 0 1px 2px #25245633, 0 6px 14px #25245626;
  --font-sans: "Chalkboard SE", "Comic Sans MS", "Comic Neue", ui-rounded, casual, sans-serif;
  --font-heading: var(--font-sans);
  --font-size: 15px;
}

/* The fridge door. */
body {
  min-height: 100svh;
  color: var(--ink);
  background: linear-gradient(90deg, #b5ddd3, #dcf3ea 12%, #cdebe1 70%, #b5ddd3);
}

/* The picture is as wide as it can be while all of it stays in the window. */
main {
  display: grid;
  grid-template-columns: minmax(0, max(30rem, (100svh - 11.7rem) * 1.628)) 17rem;
  justify-content: center;
  align-items: start;
  gap: 0.9rem 1.4rem;
  padding: 0.8rem 1.2rem 3rem;
  color: var(--ink);
}

main.light { background: none }
h1 { grid-column: 1 / -1; display: flex; margin: 0; font-size: min(2.7rem, 5.9vw) }
.fridge h2 { display: flex; font-size: 1.7rem }
h1 svg, h2 svg { flex: none; height: 1em; overflow: visible; fill: none; stroke-linecap: round; stroke-linejoin: round }
h2 { margin: 0 }
aside { display: grid; gap: 1.1rem }

.picture, .note { position: relative; background: var(--paper); box-shadow: var(--lifted) }
.note { display: grid; gap: 0.5rem; padding: 1rem 1rem 0.8rem; border: 0; rotate: 0.7deg }
.note:nth-child(even) { rotate: -0.9deg }

/* A magnet holds up each piece of paper. */
.picture::after, .note::after {
  content: "";
  position: absolute;
  top: -0.7rem;
  left: calc(50% - 0.65rem);
  width: 1.3rem;
  height: 1.3rem;
  border-radius: 50%;
  background: radial-gradient(circle at 35% 30%, #fffa 12%, #fff0 40%), var(--magnet, #f0453e);
  box-shadow: 1px 2px 3px #25245680;
  pointer-events: none;
}

#scene { display: block; width: 100%; aspect-ratio: 1840 / 1130; touch-action: none; user-select: none }

/* The slider is a stroke of marker, with a bare range input laid over it. */
.go-back { display: flex; align-items: center; gap: 0.5rem; height: 2.4rem; margin: 0.3rem 0.5rem 0; --thumb: 1.3rem }
.go-back label, .go-back .time { flex: none; font-size: 1.1rem; font-weight: 700; color: inherit }
.go-back .time { width: 4.2em; text-align: end; white-space: nowrap; font-variant-numeric: tabular-nums }
.go-back:has(:disabled) { opacity: 0.5 }
.go-back .track { position: relative; flex: 1; height: 100% }
.go-back .track > svg { position: absolute; top: 50%; left: calc(var(--thumb) / 2); width: calc(100% - var(--thumb)); height: 1px; overflow: visible; fill: none; stroke-linecap: round }
.go-back input { position: absolute; inset: 0; width: 100%; height: 100%; margin: 0; appearance: none; background: none; touch-action: none }
.go-back input::-webkit-slider-runnable-track { height: var(--thumb); background: none }
.go-back input::-moz-range-track { background: none }
.go-back input::-webkit-slider-thumb { appearance: none; box-sizing: border-box; width: var(--thumb); height: var(--thumb); margin: 0; border: 3px solid var(--ink); border-radius: 55% 45% 50% 42%; background: #ffd83d }
.go-back input::-moz-range-thumb { box-sizing: border-box; width: var(--thumb); height: var(--thumb); border: 3px solid var(--ink); border-radius: 55% 45% 50% 42%; background: #ffd83d }

.sideways { display: none; text-align: center }
.advice { min-height: 2.8em; margin: 0.2rem 0.5rem 0; font-size: 1.1rem; font-weight: 700; line-height: 1.4; text-align: center; text-wrap: balance }

@media (prefers-reduced-motion: no-preference) {
  #scene .wave { transform-origin: -7px -26px; animation: wave 0.3s ease-in-out infinite alternate }
  .brolly { transform-origin: 20px -24px; animation: unfurl 0.35s ease-out }
  .beckon { animation: bob 0.6s ease-in-out infinite alternate }
  #scene .snore { animation: bob 2.4s ease-in-out infinite alternate }
}

@keyframes wave { from { rotate: -22deg } to { rotate: 12deg } }
@keyframes unfurl { from { scale: 0.1 0.5 } }
@keyframes bob { to { translate: 0 10px } }

.handle { fill: transparent; stroke-width: 4; stroke-dasharray: 3 12; cursor: grab; outline: none }
.handle:hover, .handle.held { stroke: var(--paper) }
.handle:focus-visible { stroke: var(--paper); stroke-width: 6; stroke-dasharray: none }
.handle.held { cursor: grabbing }

.buttons { display: flex; gap: 0.5rem; outline: none }

.go, .never-mind {
  flex: 1;
  height: 2.9rem;
  margin-bottom: 0.3rem;
  border: 3px solid var(--ink);
  border-radius: 1.4rem 0.7rem 1.2rem 0.6rem / 0.7rem 1.2rem 0.6rem 1.4rem;
  background: #ffd83d;
  box-shadow: 0 3px 0 var(--ink);
  color: var(--ink);
  font-size: 1.2rem;
  font-weight: 700;
}

.buttons > :hover { rotate: -1.5deg }
.buttons > :active { translate: 0 3px; box-shadow: none }
.go.quiet, .never-mind { background: var(--paper) }
.buttons:has(.never-mind) > * { padding: 0 0.5rem; font-size: 1rem; line-height: 1.05; white-space: normal; text-wrap: balance }
.never-mind { flex: 0 0 5rem }

.controls .row { gap: 1.4rem }
.slider { display: flex; flex-wrap: wrap; justify-content: space-between; align-items: baseline }
.slider label { font-size: inherit; font-weight: 700; color: inherit }
.slider input { width: 100%; margin: 0 }

.note h2 { font-size: 1.05rem }

.wishes { background: #fff3b0; --magnet: #ff7ab8 }
.wishes ul { margin: 0; padding: 0; list-style: none }
.wishes li { display: flex; align-items: center; gap: 0.4rem; margin: 0 }
.wishes svg { flex: none; width: 1.35rem; fill: transparent; stroke: var(--ink); stroke-width: 1.3; stroke-linejoin: round; transition: all 0.6s }
.wishes .granted svg { fill: #ffb400; scale: 1.25; rotate: 368deg }
.wishes .granted span { text-decoration: line-through 2px #f0453e99 }

.sum { --magnet: #3f51c4 }
.sum dl { display: grid; grid-template-columns: 1fr; gap: 0; margin: 0 }
.sum dl > div { display: flex; justify-content: space-between; padding: 0; border: 0; border-bottom: 1px solid #b9d3ee }
.sum dl > div:last-child { border-top: 2px solid var(--ink); border-bottom: 0; font-weight: 700 }
.sum dt, .sum dd { margin: 0; color: inherit; font: inherit; font-variant-numeric: tabular-nums }

.keys { display: block; padding-block: 0.2rem; --magnet: #9be84a }
.keys p { margin-block: 0.5rem }

.fridge { grid-column: 1 / -1; display: grid; gap: 1rem; outline: none }
.fridge ul { display: grid; grid-template-columns: repeat(auto-fill, minmax(17rem, 1fr)); gap: 2rem 1.6rem; margin: 0; padding: 0.6rem; list-style: none }
.fridge li { margin: 0; rotate: -2deg; transition: rotate 0.2s; --magnet: #ff9a2e }
.fridge li:nth-child(3n + 2) { rotate: 1.6deg; --magnet: #43e0d8 }
.fridge li:nth-child(3n) { rotate: -0.6deg; --magnet: #ff7ab8 }
.fridge li:hover { rotate: 0deg }
.fridge li button { display: block; width: 100%; padding: 0 0 0.3rem; text-align: center; cursor: zoom-in }

.older { justify-self: center }
.keepsake { display: block; width: 100%; height: auto; aspect-ratio: 1840 / 1250 }
.close-up { width: min(94vw, (100svh - 10rem) * 1.47); max-width: none; padding: 0.8rem; background: var(--paper) }
.close-up footer { justify-content: center; margin-top: 0.6rem }

@media (max-width: 46rem), (orientation: portrait) {
  main { grid-template-columns: minmax(0, 1fr); padding-inline: 0.4rem }
  aside { grid-template-columns: repeat(auto-fit, minmax(15rem, 1fr)); align-items: start; padding-inline: 0.6rem }
}

/* The advice keeps room for its longest words, so that the sliders don't move under a thumb. */
@media (max-width: 32rem) and (orientation: portrait) {
  .advice { min-height: 5.6em; font-size: 1rem; align-content: center }
  .sideways { display: block }
}

/* On a phone that's sideways, the picture takes the whole height. */
@media (max-height: 30rem) and (orientation: landscape) {
  main { grid-template-columns: minmax(0, calc((100svh - 5.2rem) * 1.628)) 14.5rem; padding-top: 0.5rem; gap: 0.8rem }
  h1 { position: absolute; visibility: hidden }
  h1 .sr-only { visibility: visible }
  aside { grid-template-columns: minmax(0, 1fr); padding-inline: 0 }
  .go-back { height: 2rem; margin-top: 0.2rem }
  .advice { margin-top: 0; font-size: 0.85rem }
}
