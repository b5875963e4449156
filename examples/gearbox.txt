# A shaft's bearings and spacer, stacked between a housing's shoulder and its cover.
units mm

features shoulder mouth cover_lip
features bearing1_face spacer_face bearing2_face
features breather  # not dimensioned along this axis

dimension bore      shoulder      -> mouth          52    +0.2 0
dimension spigot    cover_lip     -> mouth          3     ±0.05
dimension bearing1  shoulder      -> bearing1_face  11.5  0 -0.12
dimension spacer    bearing1_face -> spacer_face    1     ±0.002 in
dimension bearing2  spacer_face   -> bearing2_face  11.5  0 -0.12

require end_play  bearing2_face -> cover_lip      min 0.1 max 1.2
require reach     shoulder      -> bearing2_face  max 48.7
