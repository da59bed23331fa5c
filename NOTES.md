# Notes

## Open questions about the spec
None.

## Rules that must always hold
1. Every route that is printed follows links that we really recorded, each from where the last one ended.
2. Layers that we declared equal are one place: it makes no difference which of them we name.
3. No find is counted twice, however many routes or equal layers lead to it.
4. We are told of every contradictory loop, and of none that isn't there. A loop never traps a walker: every question comes to an end.
5. No answer is missed or made up. The newest coin beneath a wall really is the newest, and `newest` and `oldest` never leave out something that could be the newest or the oldest.
6. We don't wait for answers that we didn't ask for, and saving time never changes the answers, their order or their routes.
7. No ranking, and no comparison by size, passes over a value that we recorded without telling us.
8. No place is dated earlier than a place below it. Each date comes from a find that really lies in or below that place, and never from one in a disturbed layer.
9. A layer's `disturbed` or a find's `intrusive` is either understood or refused, never ignored.

## Other rules
Records:
- Every layer has to be declared, and only once. Layers and finds share one set of names, in which case matters. No layer can be named `layer` or `find`.
- A find may be entered twice only under equal layers, and all its details have to agree. Joining sherds from different layers need a name each.
- A name, or a value without quotes, is made of letters, digits and `_ - . /`, with no invisible characters, even a joiner. Inside quotes, a quote is written twice, and a value in quotes is never a number.
- The case of a detail's name is ignored, so one that's named `at`, `has` or `not` can be asked for with a capital. Numbers are exact decimals of any length.
- A range is written without spaces or quotes. `330..330` is allowed, and agrees with `330` in a find's other entry.
- In any detail but `year`, a point is a decimal point, so `made=-2.000` is -2, even in `year > @coin.made`.
- A line ends at LF, CR LF, CR, or Unicode's line or paragraph separator, even inside quotes.

Loops:
- A loop may be made of both `covers` and `cuts`. An answer's route may use a link that a loop shows to be doubtful.
- Loops that share a layer are reported as one contradiction, with all their layers and one example. Mending that one may reveal the next.
- `check` prints contradictions on standard output. `ask`, `run` and `dates` print them on standard error, before any answers.

Questions:
- Records with a mistake, or a script with one, give no answers at all. A question with no answers isn't a mistake.
- It's a mistake for a script to name a layer, a find or a detail that isn't in the records, or an `@name` that some walker might not remember. Only `kind` and `year` are exempt, and not `intrusive` or `disturbed`.
- A detail that has to be a number is checked even in a `let` that's never used, and `kind` is no exception. The message names the first layer or find, in the order of the records, that has something else.
- A place meets a comparison if any of its layers does, so it can have both `trench = A` and `trench = B`. In a ranking, it's kept if any of its layers could win, and any of them can rule out another walker.
- Another detail's number acts as a range when it's compared with a year, as in `made < @coin.year`. Another detail's text, such as `phase=1..2`, equals a year only if they are spelled alike.
- Each step gives its places in the order that they were declared, and `repeat` gives each walker's nearest first. An answer has the first route that reached it, which isn't always the shortest.
- `dated_by` takes the route that `maybe(below) | finds` would take to the same find.
- What's remembered inside a `has` is dropped when it ends.
- A `let` can't use itself, or take the name of another step. Walks and conditions nest at most 200 deep, and named walks can't bring one walk to more than 100,000 steps and conditions.
- The shapes of question that README.md lists as slow are neither refused nor cut short.

Output:
- A date is printed as the find after `by` has it written, so `year=0330..0335` gives `0330 or later`.
- Both counts in the total of `dates` have commas, as other totals do: `Total: 1,200 places, 1,100 dated`.
- Control characters in the input are printed as U+FFFD.
