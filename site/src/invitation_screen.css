.invitation { width: 100%; max-width: 34rem; margin: 2rem auto }
