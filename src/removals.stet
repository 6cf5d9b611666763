// The staff's list of removed deliveries.
