–Ύ–S±w΅·V―QWΑRδη3lρR^v¬ΨuΓL†Όq/