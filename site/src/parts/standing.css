.standing { display: inline-flex; vertical-align: middle; align-items: center; gap: 0.75rem; }
.standing .standing-text { min-width: 8.5rem; text-align: start; }

.track { position: relative; width: clamp(5rem, 26vw - 8rem, 12rem); height: 1.25rem; flex: none; }
.track::before { content: ""; position: absolute; inset: 0 auto 0 50%; border-left: 1px solid var(--input); }

.bar { position: absolute; inset: 0.25rem auto 0.25rem 50%; background: var(--behind); border-radius: 0 3px 3px 0; }
.bar.ahead { inset: 0.25rem 50% 0.25rem auto; background: var(--ahead); border-radius: 3px 0 0 3px; }

.standing-text { color: var(--muted-foreground); font-weight: 600; white-space: nowrap; }
.standing-text.behind { color: var(--behind); }
.standing-text.ahead { color: var(--ahead); }

.badge { background: var(--excused-soft); color: var(--excused); }
.badge.reason-away { background: var(--secondary); color: var(--muted-foreground); }

@media (width < 48rem) {
  .track { display: none; }
  .standing .standing-text { min-width: 0; }
}
