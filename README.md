# batches
Applies an all-or-nothing batch function to a list, and splits the batches that it rejects to find the bad items.
