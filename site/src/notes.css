.notes { display: grid; grid-template-rows: auto 1fr; gap: 0.7rem; min-width: 0; }

.page {
  display: grid;
  align-content: start;
  justify-items: start;
  gap: 0.5rem;
  padding: 1rem 1.2rem;
  border-left: 3px solid #b98a35;
  border-radius: 3px;
  background: var(--panel);
  font: 1.08rem/1.45 var(--font-heading);
}

.page :global(h2) { margin: 0; font: italic 600 1.25rem/1.3 var(--font-heading); color: var(--paper); }
.page h2.alarm { color: #ff958b; }
.page :global(p) { margin: 0; }
.page :global(strong) { color: var(--lamp); }
progress { width: 100%; }
.page :global(:is(button, .button)) { font-family: var(--font-sans); }
