# Countertop from tape measurements

Rebuilds a crooked alcove from distances to two or three fixed marks, and draws a countertop that
fits it and can be slid into place.
