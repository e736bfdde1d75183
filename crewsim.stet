// Plays a portfolio of construction projects forward day by day.
