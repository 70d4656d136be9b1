Right       Date        At    Wanted  May draw  Returns  Why no more
Town Canal  1880-05-01  Town   5,000     5,000        0
Hill Ditch  1910-05-01  Ford   9,000         0        0  1,200 is too little to use; left for Town Canal
Sage Farm   1935-05-01  Ford   1,500     1,200        0  left for Town Canal
Newcomer    1960-05-01  Ford     800         0        0  left for Town Canal

Natural water at  Inflow  Arriving  Returned  Diverted  Leaving  Lost below
Ford               6,200         0         0     1,200    5,000           0
Town                   0     5,000         0     5,000        0           0
