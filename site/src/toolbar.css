.toolbar { display: flex }

@media (width < 900px) {
  span { display: none }
  button { min-width: 0; padding-inline: 0.5rem }
}
