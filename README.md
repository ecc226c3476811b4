# Match the Split Sticks

Makes a family worksheet about tally sticks, as an SVG page. It notches some sticks, splits each along a jagged line, and scatters the turned halves among forgeries that have one notch or one bend wrong. The key rejoins the pairs, circles each forgery's mistake, and says how many millimetres it is from the real half. One run can also make a graded pack of different sheets for a class.

## Running it
Build it with `stet build`, which writes tmp/main.

    tmp/main --out sheet.svg --key key.svg
    tmp/main --level hard --pairs 6 --forgeries 6 --paper letter --seed 1826 --key key.svg > sheet.svg

| Option | Meaning | Default |
|-|-|-|
| `-o`, `--out FILE` | where to save the worksheet | standard output |
| `-k`, `--key FILE` | where to save the key | no key |
| `--level` | how large a forgery's mistake is: `easy` 3.2 to 4.0 mm, `medium` 2.3 to 2.9 mm, `hard` 1.5 to 2.0 mm | `medium` |
| `--pairs N` | 1 to 6, which is what fits on a page at full size | 5 |
| `--forgeries N` | 0 up to the number of pairs | half of the pairs, rounded up |
| `--seed N` | 0 to 4294967295 | a new one |
| `--paper` | `a4` or `letter` | `a4` |
| `--example` | fill in one pair, to show how it's done. It needs at least 2 pairs, and fewer forgeries than pairs | no example |
| `--pack FOLDER` | make a pack in this new or empty folder, whose parent has to exist | one sheet |
| `--easy N`, `--medium N`, `--hard N` | how many sheets of each level the pack has, 1 to 99 in all | 0 |

A single sheet replaces files that are already there, and its two files needn't change together. Open the pages in a browser and print them at 100%. The footer has a 5 cm ruler to check that by, and the seed, level and counts that make the same sheet again. On a hard sheet, solvers may want to cut the halves out.

It exits with 2 for a wrong option, if both pages would go to one file or if a pack is refused, and with 1 if a page or a pack's folder can't be written. A run that exits with 2 leaves no file or folder created, changed or removed.

## Doing the first one for them
    tmp/main --level easy --example --out sheet.svg --key key.svg

The first two "Pairs" boxes hold the letters of a true pair, the earlier letter first, above the words "One pair is done for you." The count in "Find 5 pairs" includes it. In the key, that pair's heading reads like "A + E (example)". Both footers add ", example" after the counts, so give `--example` when you make such a page again.

The puzzle is the one that the seed makes without `--example`, and the same options and seed always fill in the same pair. With `--pairs 1` there would be nothing left to match, so that's refused.

`--example` is also refused if `--forgeries` equals `--pairs`, since the example's lookalike would then be known to be forged. If you've already printed a sheet with such counts and an example, get its key by leaving out `--example`. The answers are the same.

## A pack for a class
This makes thirty sheets, no two of which have the same answers:

    tmp/main --pack class --easy 10 --medium 12 --hard 8 --seed 1826

Once everything is saved, it prints the marking list:

    Sheet 1, easy, seed 1826: A+L C+F D+K H+M J+N; forged: B E G
    Sheet 2, easy, seed 1827: A+H B+D C+G E+K F+M; forged: J L N
    ...
    Sheet 30, hard, seed 1855: A+E B+H C+F G+K J+N; forged: D L M

Packs with nearby seeds are mostly the same. With these counts, `--seed 1` and `--seed 2` share 27 of their 30 puzzles. So for another class, leave out `--seed`, or start after the last seed in the earlier pack's marking list, which here means `--seed 1856`.

| In the folder | What it is |
|-|-|
| `sheets.html` | all of the worksheets, to print from a browser in one go, at 100%. It holds no answers, apart from any examples |
| `keys.html` | all of the keys, to print in the same way |
| `answers.txt` | the marking list |
| `sheet-01.svg`, `key-01.svg` and so on | each page by itself |

Either HTML file can be copied elsewhere alone. Each page has its number at the top right, and each worksheet has a line for a name. Otherwise it's the page that its footer's seed, level, counts and any "example" make without the pack.

The easy sheets come first, then the medium, then the hard. Sheet 1 takes `--seed`, and each later sheet takes the next seed whose answers no earlier sheet has. `--pairs`, `--forgeries`, `--paper` and `--example` apply to every sheet. `--example` gives each sheet its own example, and changes neither the seeds nor the marking list. `--out`, `--key` and `--level` can't be used with `--pack`, and the three counts can't be used without it.

With `--forgeries 0` the levels are equally hard. Such a pack is still made, but if it has sheets of more than one level, a warning on standard error follows the marking list.

A folder that isn't empty is refused, and nothing in it is deleted. The refusal names the first thing in it, in byte order. A pack that fails or is stopped part way leaves the files that it had saved, and perhaps a hidden one, so empty its folder before another try.

Small sheets have few possible answers, and a pack that's larger than that is refused. One pair has 1, or 3 with a forgery. Two pairs have 3, 15 or 45, with no, one or two forgeries. Three pairs with no forgery have 15. Every other size has enough for 99 sheets.

## What's proved
The proofs are about the puzzle and its answers as the program works them out. Reading the options, drawing the pages, writing the marking list and saving the files are only tested. That includes the size on paper, keeping the halves apart, and every letter, ring, dash and word that's printed.

For every sheet:
- It has the level and the numbers of pairs and forgeries that were asked for.
- Every true half has exactly one partner, an opposite half with the same notches and split. A forgery has none.
- If two halves' notches or splits aren't the same, a notch or a bend differs by at least 1.5 mm. Between different sticks, a notch differs by at least 5 mm. A notch is measured at the edges of its dark groove, so the outlines of two cut-out halves can be closer than that.
- A forgery differs from a true half on the sheet in just one notch or one bend, by an amount in the table's range for its level. So a harder sheet's forgeries are all closer than an easier one's. A stick has at most one forgery.
- Each row of the key holds a true pair, and any forgery in it is a copy of one of that pair. Every half is in exactly one row.
- The ring around a mistake takes in both the wrong mark and the real one, and is at most 15 mm across. For a notch, that means its two corners on the stick's outer edge.

For `--example`:
- A sheet has an example if one was asked for, and otherwise has none.
- The example is a true pair, with the earlier letter first, and leaves at least one pair to find. No forgery is a copy of either of its halves: each differs from both by at least 5 mm in some notch.
- The key picks that pair's row to mark as the example, and no other row.
- Asking for an example changes none of a sheet's halves, letters, places or grain. That a pack also keeps its seeds and marking list is only tested.

For every pack:
- No two sheets have all the same pairs of letters. An example counts as one of those pairs, so two sheets with forgeries can leave the same pairs to find.
- It has the easy, medium and hard sheets that were asked for, in that order. `--pairs`, `--forgeries` and `--example` apply to them all, and the first has the seed that was given.
- Its size is accepted if it's from 1 to 99 and no more than the number of possible answers, and otherwise refused. Counting the possible answers is only tested.
- The answers for the marking list have all of a sheet's true pairs and forgeries, and no others.
- The list and any warning are printed only after the saving has ended without an error.

It isn't proved that a run always gets to its end. That the random retries finish, and that a pack's seeds and an example's pair are always found, is only tested.

## What's checked at run time
- Every carving, true or forged, is drawn again until its notches are distinct and its bends are clear peaks and valleys.
- The halves are scattered again until the boxes around them are 2.5 mm apart.

## What's only tested
src/printer.tests works out where each shape of a finished page lands on paper, after every transform, and refuses any SVG that it doesn't know. Other tests use it to solve generated sheets from their pictures, on both papers, and check that:
- the partners and the sizes of the differences are the same on paper, and the instructions give the right counts
- every half is at full size, and the ruler is 5 cm long
- in the key, the halves of a pair meet along their split, and each forgery lies against the half that it pretends to match
- the key has the worksheet's halves and letters, each ring is around its mistake, the dashes follow the real mark, and the words give the right notch, size and direction
- both pages fit inside margins of 10 mm, and the halves, writing, answer boxes and rows keep clear of each other, with 2.5 mm around each scattered half
- notches, outlines and letters are dark enough to show, and a forgery has the same grain and ink as the real half
- an example's letters are partners, are inside the first two boxes and at least as large as those on the halves, and are the pair that the key marks. The other boxes are empty, and no half moves

The tests have no fonts, so they estimate the room that writing takes, and a wide font takes more. The pages ask for Georgia, Times New Roman or Liberation Serif. If DejaVu Serif stands in for those, the longest lines reach 3 mm into the right margin. Only slow/print.py, below, renders a page, and no test puts one on real paper.

Other tests check that the options reach both pages, that a seed repeats its sheet, that one known seed still gives its old answers and another its old example, that an example's letters don't tell which other letter is forged, and that a forgery isn't usually the twin with the wider notch or the taller bend. The fullest sheet takes about 10 ms.

For a pack, the tests check that:
- each sheet takes the first further seed with new answers, and every possible answer of a small sheet comes up at every level, so that the search can finish
- each page is the single sheet's page with only its number and name line added, and nothing overlaps. The line has 1 cm of clear paper above it
- a sheet's number leads to its own key and line, and the line is what a solver gets from the picture
- `--example` keeps the seeds and the marking list, and each sheet has the example that it has alone
- the warning comes just when a pack has several levels and no forgeries
- the HTML files have just those pages, in order, and no page uses another's clipping paths
- a refusal changes nothing, a disk that fails at any point gives no list, and of several runs into one folder at once just one makes its pack

test/pack.sh tries links, odd names for a folder and for what it holds, and packs of 99 on a real disk. The largest takes about 2 s and 75 MB, and its HTML files are 12 and 16 MB. `slow/print.py tmp/main` prints that pack's HTML files with Chromium on both papers. It checks the number, size and scale of the pages, and compares four of each file's pages with their SVGs. It needs Python and Chromium and takes about a minute, so the gate doesn't run it. No other browser has been tried.

test/one_file.sh checks that the two pages can't be sent to one file, by any mix of names, links and redirects, and that the refusal leaves nothing behind, whether or not the file was there. A disk that ignores case is only simulated. The program can't see past a pipe, so `--key x.svg | tee x.svg` isn't refused, and loses a page.
