# Notes

## Open questions about the spec
- **Does "beneath" include what a layer cuts?** Here it does: a layer is later than all that it covers or cuts, so `below` follows both, and a loop may be made of both.
- **Should records with a contradictory loop still be answered?** Here they are, after the loop is reported, and the exit code is 1. An answer's route may then use a link that the loop shows to be doubtful.
- **Can one find be entered under two layers?** Only if they are equal, and its details agree. Joining sherds from different layers need a name each.
- **How is a find dated?** By one whole `year`. A range such as 330-335 is refused and not guessed at.

## Rules that must always hold
1. Every route that is printed follows links that we really recorded, each from where the last one ended.
2. Layers that we declared equal are one place: it makes no difference which of them we name.
3. No find is counted twice, however many routes or equal layers lead to it.
4. We are told of every contradictory loop, and of none that isn't there.
5. A loop never traps a walker: every question comes to an end.
6. No answer is missed or made up: the newest coin beneath a wall really is the newest.
7. We don't wait for answers that we didn't ask for.
