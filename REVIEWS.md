# Reviews

## 2027-01-08, at 254a2f3

I found one bug, which is of speed. I saw no wrong answer and no crash.

### Bug: a question about each find takes minutes when a layer has many finds

Record a hoard of 50,000 coins and its pot, about the size of the Frome hoard, and ask what was found with a pot:

    awk 'BEGIN { print "layer 1 pit"; print "find P pot in 1"
      for (i = 0; i < 50000; i++) print "find C" i " coin in 1" }' > hoard.dig
    dig ask hoard.dig 'all finds | where has(found_in | finds | where kind = pot)'

- **What it should do:** list the 50,001 finds in a second or so. README.md says that work stops at the first answer to a `has`, and this one's is two links away, at the layer's first find. The question has none of the shapes that README.md lists as slow. Rule 7 in NOTES.md says that we don't wait for answers that we didn't ask for.
- **What it did:** gave the right answers in 165 s. With 10,000 coins it takes 6 s. `all finds | found_in | where has(finds | where kind = pot) | finds` lists the same finds in 0.4 s.

An ordinary site shows the like. On a stack of 600 layers with 30 sherds in each, `all finds | each(found_in | below | finds | newest)` took 49 s, though it mentions no `@name` and gives each walker one answer. With `found_in` before the `each`, it lists the same finds in 2 s.

    awk 'BEGIN { for (i = 0; i < 600; i++) { print "layer " i " fill"; if (i) print (i - 1) " covers " i
      for (j = 0; j < 30; j++) print "find F" i "." j " pot in " i " year=" (1000 - i - j) } }' > stack.dig

### For the owner to decide

The program does each of these as README.md or NOTES.md says, but each could hurt a user.

1. **Should a mark that's neither yes nor no be pointed out?** `disturbed=true`, `disturbed=y` and the typo `disturbd=yes` are accepted without a word, and the layer's finds go on dating it and all above it.
2. **Should a mark disturb an equal layer that says `disturbed=no`?** It does, with no warning of the disagreement. A coin of 330 in the sound layer dated nothing, and the wall above it was `undated`. This is the open question in NOTES.md.
3. **Should a `#` among the details be able to hide a year?** `find A coin in 1 ref=RIC #12 year=335` has no year, so `newest` gave a coin of 100. The same goes for `ref="RIC"#12`, although `ref=RIC#12` is refused.
4. **Should the slow shapes of question be refused, or cut short?** I tried these on a stack of 900 layers with a coin in each:
   - `all layers | remember @a | below | remember @b | below | finds | where kind = gold` had taken 6 GB of memory when I stopped it, after 50 s. README.md only warns of the work.
   - `all finds | remember @a | found_in | each(below | each(below | finds | where year < @a.year | newest) | newest)` took 118 s.
5. **Should a label that looks like a number be compared as one?** `where grid = 1.10` also gives the layer with `grid=1.1`, unless the question has quotes. A find that's entered with both `bag=1.10` and `bag=1.1` is taken to agree with itself.

### What I tried

- **A separate model,** written in Python for this review, agreed on 25,000 random sites and 500,000 nested questions. The sites had up to 14 layers and 45 finds in shuffled lines, with loops, equal layers, finds entered twice, ranges, ties and both marks. I compared the answers and their order, each date and its lists, and the layers in loops, and checked each answer's route against the lines that it cites.
- **The 23 given cases** pass on the built program.
- **Odd input:** an empty file, a layer that covers itself, the same records twice, a file cut short, text that isn't UTF-8, invisible and control characters, years of 26 digits, the largest counts, and named walks nested 98,000 deep.
- **Files and output:** a link, a folder, a pipe, the program's own output as records, a full disk and a closed output.
- **Size:** `dates` and `dated_by` take 3 to 4 s on a stack of a million layers. `has(dated_by)` for every layer of a disturbed stack takes 0.4 s on 900 layers, and 5 s on 5,000.

## 2027-01-08, at 2a33f2e

This review looked where the one above didn't. I found two more bugs, both of speed, and saw no wrong answer and no crash. The code hasn't changed since that review, so its bug is still open.

### Bug: a ranking inside another takes over a minute when a few dozen finds tie

Record a stack of 900 layers with three sherds in each, dated to a century, so that 60 sherds tie as the oldest:

    awk 'BEGIN { for (i = 0; i < 900; i++) { print "layer " i " fill"; if (i) print (i - 1) " covers " i
      y = 1800 - 100 * int(i / 20)
      for (j = 0; j < 3; j++) print "find P" i "." j " pot in " i " year=" y ".." (y + 99) } }' > centuries.dig
    dig ask centuries.dig 'all layers | each(below | each(below | finds | oldest) | oldest)'

- **What it should do:** list the 60 sherds in a few seconds. README.md says that the answers of a nested walk that ranks are reused, and warns only of one that mentions an `@name` or gives hundreds of answers. These walks mention none, and give at most 60. With `newest` for both rankings, which test/large_site.sh tries, the question takes 1.4 s.
- **What it did:** gave the right answers in 71 s. `all layers | each(below | finds | oldest)` prints the very same output in 0.3 s. It takes 0.6 s on 300 such layers, 4 s on 400 and 15 s on 500.

Twenty ties are enough. On 900 layers with a coin in each, and older pots that all tie in the deepest, it took 0.7 s with 5 pots, 2.5 s with 10 and 37 s with 20.

### Bug: one `repeat … max` in a nested walk takes a hundred times as long as it does without the `max`

    awk 'BEGIN { for (i = 0; i < 900; i++) { print "layer " i " fill"; if (i) print (i - 1) " covers " i
      print "find C" i " coin in " i " year=" (1900 - i) } }' > coins.dig
    dig ask coins.dig 'all layers | each(below | repeat(covers) max 900 | finds | newest)'

- **What it should do:** answer in about a second. No walker reaches the limit, and without `max 900` the same output takes 0.3 s. README.md warns of a `repeat … max` inside another, but this question has only one.
- **What it did:** gave the right answers in 35 s. On 1,500 layers with `max 1500` it took 130 s, against 0.6 s.

A small limit can do it too. On the 900 layers, `all layers | where has(below | repeat(below) max 2 | where kind = wall)` took 28 s, against 0.2 s without `max 2`.

### For the owner to decide

None of these breaks a rule in README.md or NOTES.md, but each gives a misleading answer without a word.

1. **Should a question be refused if it gives a range for a detail other than `year`?** `where depth = 1..2` says `No answers` although a layer has `depth=1.5`, since the range is taken as text. `where depth <= 1..2` is refused.
2. **Should `check` point out a detail that looks like a slip?** A coin with `yaer=335` is undated, so a coin of 100 was the newest and dated the wall above. `intrusive=yes` on a layer, or `disturbed=yes` on a find, is ignored, and a coin of 1971 dated its layer all the same.
3. **Should characters that can't be seen count inside quotes?** With a no-break space in `ruler="Constantine I"`, as pasted text may have, a coin of 335 was missed by `where ruler = "Constantine I" | newest`, which gave one of 310. Outside quotes such characters are refused.
4. **Should names that are nearly alike be pointed out?** `SF1` and `sf1` are counted as two finds. So are two that both print as `é1`, if the accent was typed in different ways.
5. **Should both halves of an `and` have to hold of the same layer?** Equal layers with `depth=1` and `depth=5` meet `where depth > 2 and depth < 4`, though neither lies at such a depth.

### What I tried

- **Rules that compare two runs,** on 62,000 random sites with loops and equal layers, and 750,000 nested questions, of which three quarters had answers. All of these held:
  - A script with `let` prints just what it does with its named walks written out, routes included.
  - Naming an equal layer in a question changes neither the answers nor their order (rule 2).
  - `dated_by` takes the route that `maybe(below) | finds` takes.
  - The output is the same as that of builds from before ranges and from before disturbed layers, on the records that rules 11 and 13 cover.
- **The command line and streams:** swapped, missing and extra arguments, a file name and a question that aren't UTF-8, a standard error that's full or closed, and a writer and a reader that each stall for 200 s.
- **Odd text:** layers and finds named after keywords, control characters in comments and quotes, and eight kinds of walk nested to the limit on a loop.
- **Wide sites:** 5,000 test pits that share their topsoil and natural take at most 4 s for each question that I tried, and `check` reports 100,000 separate loops in 0.4 s.
