.kind {
  display: inline-grid;
  place-items: center;
  flex: none;
  width: 1.75rem;
  height: 1.75rem;
  border-radius: 50%;
  background: color-mix(in srgb, currentColor 14%, transparent);
}

.kind-road { color: light-dark(#8a5a0a, #e9b85c); }
.kind-ditch { color: light-dark(#14708a, #74c9e0); }
.kind-firebreak { color: light-dark(#b5341a, #f59a82); }
.kind-other { color: var(--excused); }
