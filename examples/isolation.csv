crop,method,min_distance
squash,distance,800 m
squash,hand pollination,any
tomato,bag,any
tomato,distance,50 ft
