/* The height is fixed, since a chip that wrapped would move the chart under a brush in mid-drag. */
.filter-bar {
  position: sticky;
  top: 0;
  z-index: 5;
  display: flex;
  align-items: center;
  gap: 0.6rem;
  height: 2.4rem;
  padding: 0 0.2rem;
  overflow: auto hidden;
  scrollbar-width: thin;
  white-space: nowrap;
  background: var(--desk);
  outline: none;
}
.filter-bar > * { flex: none }

.filter-chip {
  display: flex;
  align-items: center;
  gap: 0.3rem;
  width: auto;
  padding: 0.15rem 0.45rem 0.15rem 0.7rem;
  border-radius: 1rem;
  font-size: 0.8rem;
  color: var(--panel);
  background: var(--foreground);
}
