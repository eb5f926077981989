header { scroll-margin: 1.5rem; }

/* A long name wraps, so that the button stays where it is. */
hgroup { flex: 1 1 11rem; }

.sum {
  display: flex;
  align-items: baseline;
  justify-content: space-between;
  gap: 0.4rem;
  padding: 0.65rem 0.9rem;
  border-radius: 0.5rem;
  background: var(--muted);
}

.sum p { margin: 0; }
.sum strong { display: block; color: var(--group, inherit); font-size: clamp(1.25rem, 5vw, 1.7rem); line-height: 1.15; }
.sum small { display: block; color: var(--muted-foreground); font-size: 0.8rem; }
.sign { color: var(--muted-foreground); font-size: 1.4rem; }
.totals { color: var(--muted-foreground); font-size: 0.8rem; }
.advice { font-size: 0.88rem; }

/* Under the list, scrolling to the heading has to bring the figures into view too. */
@media (max-width: 66rem) {
  header { scroll-margin-bottom: 70vh; }
}
