// Finds the marks that stand where they can't work.
