# One trench, with a pit that badgers have dug into.
layer 101 rubble
layer 102 fill disturbed=yes
layer 103 pit
layer 104 wall note="flint, on chalk"   # a name, a kind and any details
layer 105 floor depth=1.25
layer 201 floor
layer 107 natural
101 covers 102
102 covers 103
103 cuts 104, 105
104 covers 105
105 equals 201
201 covers 107
find SF1 pot in 101 year=120..200       # a range includes both its ends
find SF2 coin in 102 year=388           # a year is a whole number, negative for BC
find SF3 bone in 102
find SF4 coin in 103 year=1971 intrusive=yes
find SF5 coin in 201 year=330..335
