.own-reply { font-size: 1.1rem; font-weight: 600 }
