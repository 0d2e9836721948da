.welcome { display: grid; grid-template-columns: 3fr 2fr; align-items: center; min-height: 100dvh }
section {
  display: flex;
  flex-direction: column;
  justify-content: space-between;
  align-self: stretch;
  background: linear-gradient(var(--sky), var(--horizon));
}
hgroup { padding: clamp(1.5rem, 7vw, 6rem) clamp(1.5rem, 5vw, 4rem) 1rem }
h1 { font-size: clamp(1.75rem, 4vw, 3rem) }
p { max-width: 28rem; margin-top: 0.5rem; font-size: 1.1rem; color: var(--foreground) }
svg { display: block; width: 100%; height: auto }

.far-range { fill: var(--far-range) }
.ground { fill: var(--ground) }
.snowfield { fill: var(--snowfield); stroke: var(--winter); stroke-linejoin: round }
.road, .center-line, .snow { fill: none; stroke-linecap: round }
.road { stroke: var(--clear); stroke-width: 8 }
.center-line { stroke: #f7d154; stroke-dasharray: 5 6 }
.snow { stroke: var(--winter); stroke-width: 8 }

.welcome > :global(.sign-in) { border: 0; box-shadow: none; background: none }
@media (width < 44rem) { .welcome { grid-template-columns: 1fr; align-content: start } }
