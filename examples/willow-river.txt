Right           Date        At           Wanted  May draw  Returns  Why no more
Pioneer Ditch   1871-04-02  Forks            90        90       36
Aspen Ranch     1879-06-15  Aspen Creek      40        30        0  the river has no more
Highline Canal  1890-03-01  Dam              80        47       24  left for Pioneer Ditch
Waterworks      1912-09-30  Town             20        11        0  left for the minimum flow at Town
Aspen Orchard   1934-05-11  Aspen Creek      10         0        0  taken by Aspen Ranch
Mesa Farm       1968-07-22  Dry Wash         12        12        0

Minimum flow at  Required  Flowing  Short
Town                   25       25      0

Natural water at  Inflow  Arriving  Returned  Diverted  Leaving  Lost below
Dry Wash              15         0         0        12        3           3
Aspen Creek           30         0         0        30        0           0
Dam                  120         0         0        47       73           7
Forks                  0        66        24        90        0           0
Town                   0         0        36        11       25           0

Release for  From  To    Released  Lost  Delivered
Waterworks   Dam   Town        40     6         34

Stored water at  Released  Arriving  Delivered  Leaving  Lost below
Dry Wash                0         0          0        0           0
Aspen Creek             0         0          0        0           0
Dam                    40         0          0       40           4
Forks                   0        36          0       36           2
Town                    0        34         34        0           0
