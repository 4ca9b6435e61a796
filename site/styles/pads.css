/* The buttons for two thumbs, which any touch screen has. Whatever else is along the bottom keeps
   --above-pads up from it. */
.theater { --pad-size: 4.6rem; --above-pads: 0.6rem; }
.pads { display: none; }

@media (pointer: coarse) {
  .theater { --above-pads: calc(var(--pad-size) + 1.7rem); }
  .pads { display: block; }
}

.pad {
  position: absolute;
  bottom: 1rem;
  width: var(--pad-size);
  height: var(--pad-size);
  padding: 0;
  border: 2px solid var(--brass);
  border-radius: 50%;
  background: var(--smoke);
  color: var(--cream);
  font-weight: 700;
  user-select: none;
  -webkit-user-select: none;
}

.pad svg { width: 1.8rem; height: 1.8rem; }
.pad.held { background: var(--gold); color: var(--night); }
.pad-left { left: 1rem; }
.pad-right { left: calc(1.6rem + var(--pad-size)); }
.pad-hook { right: 1rem; }
