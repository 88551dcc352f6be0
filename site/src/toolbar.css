.toolbar { display: flex }

@media (width < 640px) {
  button { gap: 0.25rem; min-width: 0; padding-inline: 0.2rem; font-size: min(0.875rem, 3.8vw) }
}
