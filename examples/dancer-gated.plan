# The dancer of dancer.plan, which a founder has given a vent from her hand and a gate to her hip.
pour up -z       # poured upside down
melt-out up +z   # melted out standing, so the wax runs out of the cup
ratio 0.8

#     name        x  y    z
point mouth       0  0  -70 cup
point foot        0  0    0
point hip         0  0  110
point shoulder    0  0  170
point crown       0  0  200
point elbow      35  0  140
point hand       55  0  115

#     name       from      to        thickness
piece leg        foot      hip       14
piece torso      hip       shoulder  30
piece head       shoulder  crown     16
piece upper-arm  shoulder  elbow     9
piece forearm    elbow     hand      7
rod   sprue      mouth     foot      26

point air-hole   55  0  -70 vent
point bend      -40  0   40
rod   hand-vent  hand      air-hole  3
rod   runner     mouth     bend      24
rod   hip-gate   bend      hip       24
