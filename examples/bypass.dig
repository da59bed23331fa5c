# Two trenches across the line of a bypass.

layer 100 topsoil trench=A
layer 101 rubble  trench=A
layer 102 fill    trench=A
layer 103 pit     trench=A
layer 104 wall    trench=A note="flint, on a chalk footing"
layer 105 floor   trench=A
layer 106 dump    trench=A
layer 107 natural trench=A

100 covers 101, 102
101 covers 104
102 covers 103
103 cuts 105
104 covers 105
105 covers 106
106 covers 107

find SF1 coin   in 101 year=388 ruler="Theodosius I"
find SF2 coin   in 102 year=270 ruler=Victorinus
find SF3 brooch in 105 grams=12.5
find SF4 coin   in 106 year=119 ruler=Hadrian

layer 200 topsoil trench=B
layer 201 floor   trench=B
layer 202 hearth  trench=B
layer 203 wall    trench=B
layer 204 ditch   trench=B
layer 205 natural trench=B

200 covers 201
201 covers 202
202 covers 203
203 covers 204
204 cuts 205

find SF3 brooch in 201 grams=12.5  # It's on the sheet for 105 too.
find SF5 coin   in 202 year=335 ruler="Constantine I"
find SF6 coin   in 204 year=-20 ruler=Tasciovanus

100 equals 200
105 equals 201
107 equals 205
