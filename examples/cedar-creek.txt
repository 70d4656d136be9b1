Right        Date        At             Wanted  May draw  Returns  Why no more
Alder Ditch  1889-05-01  Upper Ford        120        60       15  shared with Birch Ditch
Birch Ditch  1889-05-01  Lower Ford        100        50        0  shared with Alder Ditch
Cedar Ditch  1889-05-01  Lower Ford         42        21        0  shared with Alder Ditch
Spring Farm  1889-05-01  Spring Branch      30         6        0  the river has no more
Newcomer     1950-03-01  Upper Ford         15         0        0  left for Cedar Ditch

Natural water at  Inflow  Arriving  Returned  Diverted  Leaving  Lost below
Spring Branch          6         0         0         6        0           0
Upper Ford           130         0         0        60       70          14
Lower Ford             0        56        15        71        0           0
