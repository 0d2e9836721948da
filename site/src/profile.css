.scene {
  position: relative;
  height: clamp(14rem, 28vw, 22rem);
  border-radius: var(--radius);
  overflow: hidden;
  border: 1px solid var(--border);
  background: linear-gradient(var(--sky), var(--horizon));
  print-color-adjust: exact;
}
svg { display: block; width: 100%; height: 100% }

.far-range { fill: var(--far-range); opacity: 0.65 }
.ground { fill: var(--ground) }
.drift.winter { fill: var(--snowfield) }
.drift.buried { fill: var(--buried); opacity: 0.45 }

polyline { fill: none; vector-effect: non-scaling-stroke; stroke-linejoin: round }
.road { stroke: var(--clear); stroke-width: 9 }
.center-line { stroke: #f7d154; stroke-width: 1.25; stroke-dasharray: 6 6 }
/* With round ends, a slide of a few meters is still a dot. */
.snow { stroke: var(--paint); stroke-width: 11; stroke-linecap: round }

.landmark { position: absolute; height: 1.1rem; margin-top: -1.5rem; border-left: 1px solid var(--muted-foreground) }
.landmark > div {
  position: absolute;
  bottom: 100%;
  translate: calc(-1 * var(--shift));
  text-align: center;
  white-space: nowrap;
  font-size: 0.8rem;
  line-height: 1.25;
}
small { display: block; color: var(--muted-foreground) }

.front { position: absolute; bottom: 0.4rem; border-left: 2px solid var(--foreground); margin-left: -1px }
.front > span {
  position: absolute;
  bottom: 0;
  padding: 0.05rem 0.45rem;
  background: var(--foreground);
  color: var(--background);
  font-size: 0.8rem;
  font-weight: 600;
  white-space: nowrap;
}
.front.hangs-left > span { right: 0 }
.front.far { bottom: 1.9rem }

figcaption { display: flex; flex-wrap: wrap; justify-content: space-between; gap: 0.5rem 1rem; margin-top: 0.5rem; color: var(--foreground) }
.road-end { font-size: 0.9rem }
.road-end:last-child { text-align: right }
@media (width < 44rem) { .legend { order: 1; width: 100% } }
