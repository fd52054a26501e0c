# Vineyard soil water balance
An HTTP service that keeps a daily account of the water available to each block of vines.
