# A shaft in its bore, with a film of oil between them.
units mm
features axis bore_wall shaft_wall
dimension bore  axis -> bore_wall   half 20 +0.021 0
dimension shaft axis -> shaft_wall  half 20 -0.007 -0.020
require   film  shaft_wall -> bore_wall  min 0.005 max 0.025
