# Notes

## Open questions about the spec
None.

## Rules that must always hold
1. Every route that is printed follows links that we really recorded, each from where the last one ended.
2. Layers that we declared equal are one place: it makes no difference which of them we name.
3. No find is counted twice, however many routes or equal layers lead to it.
4. We are told of every contradictory loop, and of none that isn't there.
5. A loop never traps a walker: every question comes to an end.
6. No answer is missed or made up: the newest coin beneath a wall really is the newest.
7. We don't wait for answers that we didn't ask for.
8. No ranking, and no comparison by size, passes over a value that we recorded without telling us.
9. No place is dated earlier than a place below it, and each date comes from a find that really lies in or below that place.
10. `newest` and `oldest` never leave out something that could be the newest or the oldest.
11. On records without ranges, every step but `dated_by` gives the answers and routes that it gave before there were ranges, unless the input is now a mistake.
12. A find in a disturbed layer never gives a date to anything.
13. Records with no disturbed layer give the same output as they did before layers could be disturbed, unless the input is now a mistake.
14. A layer's `disturbed` or a find's `intrusive` is either understood or refused, never ignored.
15. Saving time never changes the answers, their order or their routes.

## Other rules
- A layer is later than all that it covers or cuts, so `below` and `above` follow both, and a loop may be made of both.
- Records with a contradictory loop are still answered, after the loop is reported, and the exit code is 1. An answer's route may then use a link that the loop shows to be doubtful.
- A find may be entered twice only under equal layers, and its details have to agree. Joining sherds from different layers need a name each.
- A range is written without spaces or quotes. `330..330` is allowed, and agrees with `330` in a find's other entry.
- Another detail's number acts as a range when it's compared with a year, as in `made < @coin.year`. Another detail's text, such as `phase=1..2`, equals a year only if they are spelled alike.
- Each layer of a place is ranked by its own range. So the place is kept if any of them could be the newest, and any of them can rule out another walker.
- A date is printed as the find after `by` has it written, so `year=0330..0335` gives `0330 or later`.
- Both counts in the total of `dates` have commas, as other totals do: `Total: 1,200 places, 1,100 dated`.
- `dated_by` takes the route that `maybe(below) | finds` would take to the same find.
- A script can only name `intrusive` or `disturbed` if the records have it, as with any other detail.
- The shapes of question that README.md lists as multiplying the work are neither refused nor cut short, though they can take minutes on 900 layers.
- Loops that share a layer are reported as one contradiction, with all their layers and one example. Mending that one may reveal the next.
- `check` prints contradictions on standard output. `ask`, `run` and `dates` print them on standard error, before any answers.
- Every layer has to be declared, and only once. Layers and finds share one set of names, in which case matters. No layer can be named `layer` or `find`.
- A name, or a value without quotes, is made of letters, digits and `_ - . /`, with no invisible characters, even a joiner. Inside quotes, a quote is written twice, and a value in quotes is never a number.
- The case of a detail's name is ignored, so one that's named `at`, `has` or `not` can be asked for with a capital. Numbers are exact decimals of any length.
- Only `year` does without a decimal point. In any other detail a point is a decimal point, so `made=-2.000` is -2, even in `year > @coin.made`.
- A place meets a comparison if any of its layers does, so it can have both `trench = A` and `trench = B`.
- Records with a mistake, or a script with one, give no answers at all. A question with no answers isn't a mistake.
- It's a mistake for a script to name a layer, a find or a detail that isn't in the records (apart from `kind` and `year`), or an `@name` that some walker might not remember.
- A detail that has to be a number is checked even in a `let` that's never used, and `kind` is no exception. The message names the first layer or find, in the order of the records, that has something else.
- Each step gives its places in the order that they were declared, and `repeat` gives each walker's nearest first. An answer has the first route that reached it, which isn't always the shortest.
- What's remembered inside a `has` is dropped when it ends.
- A `let` can't use itself, or take the name of another step. Walks and conditions nest at most 200 deep, and named walks can't bring one walk to more than 100,000 steps and conditions.
- A line ends at LF, CR LF, CR, or Unicode's line or paragraph separator, even inside quotes.
- Control characters in the input are printed as U+FFFD.
