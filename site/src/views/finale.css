.finale { flex: 1; display: flex; flex-direction: column; gap: 0.75rem }

/* It's as high while the logs are in the air as it is afterward, so the field doesn't jump. */
.result {
  display: flex;
  flex-wrap: wrap;
  align-items: center;
  justify-content: center;
  gap: 1rem 2.5rem;
  min-height: 12.5rem;
  outline: none;
  padding: 1rem clamp(1rem, 3vw, 2.5rem);
}

.suspense { margin: 0; font: italic 1.5rem var(--font-heading); text-align: center }
