# Reviews

## 2027-01-08, at 254a2f3

I found one bug, which is of speed. I saw no wrong answer and no crash.

### Bug: a question about each find takes minutes when a layer has many finds

Record a hoard of 50,000 coins and its pot, about the size of the Frome hoard, and ask what was found with a pot:

    awk 'BEGIN { print "layer 1 pit"; print "find P pot in 1"
      for (i = 0; i < 50000; i++) print "find C" i " coin in 1" }' > hoard.dig
    dig ask hoard.dig 'all finds | where has(found_in | finds | where kind = pot)'

- **What it should do:** list the 50,001 finds in a second or so. README.md says that work stops at the first answer to a `has`, and this one's is two links away, at the layer's first find. The question has none of the shapes that README.md lists as slow. Rule 7 in NOTES.md says that we don't wait for answers that we didn't ask for.
- **What it did:** gave the right answers in 165 s. With 10,000 coins it takes 6 s. `all finds | found_in | where has(finds | where kind = pot) | finds` lists the same finds in 0.4 s.

An ordinary site shows the like. On a stack of 600 layers with 30 sherds in each, `all finds | each(found_in | below | finds | newest)` took 49 s, though it mentions no `@name` and gives each walker one answer. With `found_in` before the `each`, it lists the same finds in 2 s.

    awk 'BEGIN { for (i = 0; i < 600; i++) { print "layer " i " fill"; if (i) print (i - 1) " covers " i
      for (j = 0; j < 30; j++) print "find F" i "." j " pot in " i " year=" (1000 - i - j) } }' > stack.dig

### For the owner to decide

The program does each of these as README.md or NOTES.md says, but each could hurt a user.

1. **Should a mark that's neither yes nor no be pointed out?** `disturbed=true`, `disturbed=y` and the typo `disturbd=yes` are accepted without a word, and the layer's finds go on dating it and all above it.
2. **Should a mark disturb an equal layer that says `disturbed=no`?** It does, with no warning of the disagreement. A coin of 330 in the sound layer dated nothing, and the wall above it was `undated`. This is the open question in NOTES.md.
3. **Should a `#` among the details be able to hide a year?** `find A coin in 1 ref=RIC #12 year=335` has no year, so `newest` gave a coin of 100. The same goes for `ref="RIC"#12`, although `ref=RIC#12` is refused.
4. **Should the slow shapes of question be refused, or cut short?** I tried these on a stack of 900 layers with a coin in each:
   - `all layers | remember @a | below | remember @b | below | finds | where kind = gold` had taken 6 GB of memory when I stopped it, after 50 s. README.md only warns of the work.
   - `all finds | remember @a | found_in | each(below | each(below | finds | where year < @a.year | newest) | newest)` took 118 s.
5. **Should a label that looks like a number be compared as one?** `where grid = 1.10` also gives the layer with `grid=1.1`, unless the question has quotes. A find that's entered with both `bag=1.10` and `bag=1.1` is taken to agree with itself.

### What I tried

- **A separate model,** written in Python for this review, agreed on 25,000 random sites and 500,000 nested questions. The sites had up to 14 layers and 45 finds in shuffled lines, with loops, equal layers, finds entered twice, ranges, ties and both marks. I compared the answers and their order, each date and its lists, and the layers in loops, and checked each answer's route against the lines that it cites.
- **The 23 given cases** pass on the built program.
- **Odd input:** an empty file, a layer that covers itself, the same records twice, a file cut short, text that isn't UTF-8, invisible and control characters, years of 26 digits, the largest counts, and named walks nested 98,000 deep.
- **Files and output:** a link, a folder, a pipe, the program's own output as records, a full disk and a closed output.
- **Size:** `dates` and `dated_by` take 3 to 4 s on a stack of a million layers. `has(dated_by)` for every layer of a disturbed stack takes 0.4 s on 900 layers, and 5 s on 5,000.
