.toolbar { --gap: 0.25rem; margin-top: 0.6rem }
