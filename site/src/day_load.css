.load { display: grid; gap: 0.2rem; width: 100% }
.load-text { color: var(--muted-foreground); font-size: 0.8rem }
.track { height: 0.35rem; overflow: hidden; border-radius: 1rem; background: var(--border) }
.track.off { visibility: hidden }
.fill { display: block; height: 100%; background: #d9952f }
.full .fill { background: var(--primary) }

@media (max-width: 48rem) {
  .load-text { font-size: 0.65rem; letter-spacing: -0.03em }
}
