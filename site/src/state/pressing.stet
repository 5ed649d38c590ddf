// Keeps a press to what it was aimed at.
