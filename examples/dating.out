== The newest coin beneath each wall
SF5 coin (year=335 ruler="Constantine I"), @wall is 104
    start at 104
    104 covers 105 (line 16)
    105 equals 201 (line 43)
    201 covers 202 (line 33)
    202 holds SF5 (line 39)
SF6 coin (year=-20 ruler=Tasciovanus), @wall is 203
    start at 203
    203 covers 204 (line 35)
    204 holds SF6 (line 40)
Total: 2 finds

== The first floor or natural under the pit
105 floor (trench=A) = 201 floor (trench=B)
    start at 103
    103 cuts 105 (line 15)
Total: 1 place

== Residual coins, which lie above a newer one
SF2 coin (year=270 ruler=Victorinus)
    start at 102
    102 holds SF2 (line 21)
    SF2 was found in 102 (line 21)
    102 covers 103 (line 14)
    103 cuts 105 (line 15)
    105 equals 201 (line 43)
    201 covers 202 (line 33)
    202 holds SF5 (line 39)
    back to SF2
Total: 1 find
