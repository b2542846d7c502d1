.map { position: relative }
.lane { box-sizing: border-box; padding: 21px 13px; color: var(--subject); background: color-mix(in srgb, var(--subject) 7%, var(--paper)) }
.lane + .lane { border-top: 2px solid var(--paper) }
.lane span { display: flex; width: fit-content }

.lines { position: absolute; inset: 0; width: 100%; height: 100%; pointer-events: none }
path { fill: none; stroke: var(--input); stroke-width: 1.5; opacity: 0.7 }
path.lit { stroke: var(--primary-text); stroke-width: 3; opacity: 1 }

.box {
  position: absolute;
  translate: 0 -50%;
  display: flex;
  align-items: center;
  justify-content: space-between;
  gap: 0.3rem;
  height: 42px;
  padding: 0 0.55rem;
  border: 1.5px solid var(--subject);
  border-radius: 8px;
  font-size: 13.5px;
  line-height: 1.15;
  text-align: start;
  background: var(--paper);
}

.box:hover { box-shadow: 0 0 0 3px color-mix(in srgb, var(--subject) 25%, transparent) }
.box[aria-pressed=true] { box-shadow: 0 0 0 4px var(--gold) }
.box[data-status=not_needed] { border: 1.5px dashed var(--rule); color: var(--muted-foreground) }
.box small { color: var(--muted-foreground) }
.name { max-height: 2.3em; overflow: hidden; overflow-wrap: anywhere; font-weight: 600 }
