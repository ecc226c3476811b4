# Match the Split Sticks

A tally stick is an old way to record a debt. The amount was cut into a stick as notches, and the stick was split down its length, so that the lender and the borrower each kept half. When it was time to pay, the two halves had to match.

This command makes a puzzle out of that, for a museum's visitors or a school class. Its worksheet scatters the halves of several sticks among forgeries, each of which has one notch or one bend wrong. Its answer key rejoins the pairs, and circles and measures each forgery's mistake. Both are SVG pages to print.

## Making a sheet
Build the program, and then make a worksheet and its key:

    stet build
    tmp/main --out sheet.svg --key key.svg

Open the two files in a browser and print them at 100%. The footer has a 5 cm ruler to check that by. It also gives the seed, level and counts that make the same sheet again, as in:

    tmp/main --seed 1826 --level hard --pairs 6 --forgeries 6 --key key.svg > sheet.svg

On a hard sheet, solvers may want to cut the halves out.

| Option | Meaning | Default |
|-|-|-|
| `-o`, `--out FILE` | where to save the worksheet, replacing any file there | standard output |
| `-k`, `--key FILE` | where to save the key, replacing any file there | no key |
| `--level` | how large a forgery's mistake is: `easy` 3.2 to 4.0 mm, `medium` 2.3 to 2.9 mm, `hard` 1.5 to 2.0 mm | `medium` |
| `--pairs N` | 1 to 6, which is what fits on a page at full size | 5 |
| `--forgeries N` | 0 up to the number of pairs, since a stick has at most one | half of the pairs, rounded up |
| `--seed N` | the number that picks the puzzle, 0 to 4294967295 | a new one |
| `--paper` | `a4` or `letter` | `a4` |
| `--example` | fill in one pair, to show how it's done | no example |
| `--pack FOLDER` | make a pack in this new or empty folder, whose parent has to exist | one sheet |
| `--easy N`, `--medium N`, `--hard N` | how many sheets of each level the pack has, 1 to 99 in all | 0 |

The command exits with 1 if a page or a pack's folder can't be written. It exits with 2, and changes nothing, if it refuses an option, a pack, or one file for both pages.

## Doing the first one for them
    tmp/main --level easy --example --out sheet.svg --key key.svg

The first two "Pairs" boxes then hold the letters of a true pair, the earlier letter first, just above the words "One pair is done for you." The count in "Find 5 pairs" includes it. In the key, that pair's heading reads like "A + E (example)". Both footers add ", example", so give `--example` when you make such a page again.

An example needs at least 2 pairs, so that one is left to match. It also needs fewer forgeries than pairs, or its lookalike would be known to be forged. If an earlier version gave you an example on a sheet with a forgery for every pair, get its key by leaving out `--example`. The answers are the same.

## A pack for a class
This makes thirty sheets in the folder `class`, no two of which have the same answers:

    tmp/main --pack class --easy 10 --medium 12 --hard 8 --seed 1826

Once everything is saved, it prints the marking list:

    Sheet 1, easy, seed 1826: A+L C+F D+K H+M J+N; forged: B E G
    Sheet 2, easy, seed 1827: A+H B+D C+G E+K F+M; forged: J L N
    ...
    Sheet 30, hard, seed 1855: A+E B+H C+F G+K J+N; forged: D L M

| In the folder | What it is |
|-|-|
| `sheets.html` | all of the worksheets, to print from a browser in one go, at 100%. It holds no answers, apart from any examples |
| `keys.html` | all of the keys, to print in the same way |
| `answers.txt` | the marking list |
| `sheet-01.svg`, `key-01.svg` and so on | each page by itself |

Either HTML file can be copied elsewhere alone. Each page has its number at the top right, and each worksheet has a line for a name. Otherwise it's the page that its footer makes without the pack.

The easy sheets come first, then the medium, then the hard. Sheet 1 takes `--seed`, and each later sheet takes the next seed whose answers no earlier sheet has. `--pairs`, `--forgeries`, `--paper` and `--example` apply to every sheet. `--out`, `--key` and `--level` can't be used with `--pack`, and the three counts of sheets can't be used without it.

Packs have these limits:
- Packs with nearby seeds are mostly the same. With the counts above, `--seed 1` and `--seed 2` share 27 of their 30 puzzles. So for another class, leave out `--seed`, or start after the last seed in the earlier pack's marking list, which here means `--seed 1856`.
- Two sheets may share some of their pairs or forged letters. An example counts as a pair, so two small sheets with forgeries can leave the same pairs to find. More pairs make that less likely.
- Small sheets have few possible answers, and a pack that needs more is refused. One pair has 1, or 3 with a forgery. Two pairs have 3, 15 or 45, with no, one or two forgeries. Three pairs with no forgery have 15. Every other size has enough for 99 sheets.
- With `--forgeries 0` the levels are equally hard. If such a pack has more than one level, a warning on standard error follows the marking list.
- A folder that isn't empty is refused, with the name of the first thing in it, in byte order. A pack that fails or is stopped part way leaves the files that it had saved, and perhaps a hidden one, so empty its folder before another try.
- The largest pack takes about 2 s and 75 MB of memory, and its HTML files are 12 and 16 MB.

## Other limits
- The pages ask for Georgia, Times New Roman or Liberation Serif, so have one of those installed. If DejaVu Serif stands in, the longest lines reach 3 mm into the right margin.
- A notch's mistake is measured at the edges of its dark groove. The outlines of two cut-out halves can be closer than that, so compare the grooves.
- A single sheet's two files are saved one after the other. A run that fails, or two runs that save to the same names at once, can leave a key beside another sheet's worksheet. Their footers show whether they belong together.
- The program can't see past a pipe, so `--key x.svg | tee x.svg` isn't refused, and loses a page. Save the worksheet with `--out` instead.

## What's proved and what's only tested
These are proved of the puzzle and its answers, as the program works them out before it draws them:
- A sheet has the level and the counts that were asked for. Every true half has exactly one partner, and a forgery has none.
- If two halves' notches or splits aren't the same, a notch or a bend differs by at least 1.5 mm. Between different sticks, a notch differs by at least 5 mm.
- A forgery differs from a true half on the sheet in just one notch or bend, by an amount in the table's range for its level.
- Every half is in exactly one row of the key, and a row holds a true pair and any forgery of it. A mistake's ring is at most 15 mm across, and takes in both the wrong mark and the real one. For a notch, that means its corners on the stick's outer edge.
- A sheet has an example just if one was asked for. It's a true pair that no forgery resembles, it leaves a pair to find, and the key picks its row to mark. It changes none of the sheet's halves, letters, places or grain.
- A pack has the sheets that were asked for, in order, and no two have all the same pairs of letters. Its size is accepted just if it's from 1 to 99 and within the count of possible answers. The answers for its marking list are right, and the list and any warning are printed only once the saving has ended without an error.

Two rules are checked on every run. Each stick is carved again until its notches and bends are distinct, and the halves are scattered again until they're 2.5 mm apart.

The rest is only tested. That covers reading the options, drawing the pages, counting the possible answers, writing the marking list and saving the files. It's also only tested that `--example` keeps a pack's seeds and list, and that a run gets to its end, which includes finding its seeds and its example.

The tests solve and measure generated sheets from their SVG, on both papers. They have no fonts, so they estimate the room that writing takes. Chromium is the only browser that has been tried, and no test uses real paper.

To run the proofs and the tests:

    stet prove --thorough
    stet test --thorough --scripts
    slow/print.py tmp/main

The last of those prints the largest pack to PDF and measures its pages. It needs Python and Chromium, and takes about a minute.
