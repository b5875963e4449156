# A pin in a pocket, with one dimension too many.
units mm
features floor rim tip
dimension depth  floor -> rim  10.5  +0.2 0
dimension pin    floor -> tip  0.39  ±0.005 in
dimension play   tip   -> rim  0.6   ±0.3
