# A pin in a pocket.
units mm
features floor rim tip
dimension depth  floor -> rim  10.5  +0.2 0
dimension pin    floor -> tip  0.39  ±0.005 in
require   recess tip   -> rim  min 0.1 max 1
