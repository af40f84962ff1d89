.grip { position: absolute; inset: 0 1px; width: auto; height: auto; min-width: 0; padding: 0; border-radius: 0.4rem; background: none; cursor: grab }
.grip:hover { box-shadow: 0 0 0 2px var(--tone) }
.end-grip { position: absolute; inset: 0 0 0 auto; width: min(0.8rem, 40%); cursor: ew-resize }

.end-grip::after {
  content: "";
  position: absolute;
  top: 0.45rem;
  right: 0.3rem;
  height: 0.7rem;
  border-right: 3px double var(--tone);
}

@media (max-width: 44rem) {
  .end-grip::after { display: none }
}

.dragging { --glide: 0s; user-select: none }
.dragging .grip { cursor: grabbing }
#planner-hint { margin-top: 0.5rem; font-size: 0.8rem; color: var(--muted-foreground); text-align: center }
#planner-hint strong { color: var(--foreground) }
