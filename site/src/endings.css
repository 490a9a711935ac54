.endings {
  display: flex;
  flex-wrap: wrap;
  align-items: center;
  gap: 0.3rem 0.4rem;
  padding: 0.25rem 0.25rem 0.25rem 0.75rem;
  border: 2px dashed var(--pencil);
  border-radius: 10px;
  background: var(--panel);
}

b { flex: 1; font: italic 600 1.1rem var(--font-heading); color: var(--pencil); white-space: nowrap; }
