.own-settings { width: 100%; max-width: 32rem; margin-inline: auto }
