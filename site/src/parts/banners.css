.banner {
  display: flex;
  align-items: center;
  justify-content: space-between;
  gap: 0.5rem 1rem;
  max-width: none;
  margin-bottom: 1.5rem;
  padding: 0.5rem 0.5rem 0.5rem 1rem;
  border-radius: var(--radius);
  background: var(--secondary);
}

.banner.danger { background: var(--destructive-soft); }
.banner :is(button, a) { flex: none; background: var(--card); color: var(--primary-text); font-weight: 600; }

@media (width < 36rem) {
  .banner { font-size: 0.85rem; }
}

@media print {
  .banner { display: none; }
}
