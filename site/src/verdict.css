/* Scrolling to the heading has to show a line under it too, and the button. */
h2 { scroll-margin-bottom: 5rem; }
