# Match the Split Sticks

Makes a family worksheet about tally sticks, as an SVG page. It notches some sticks, splits each along a jagged line, and scatters the turned halves among forgeries that have one notch or one bend wrong. The key rejoins the pairs, circles each forgery's mistake, and says how many millimetres it is from the real half.

## Running it
Build it with `stet build`, which writes tmp/main.

    tmp/main --out sheet.svg --key key.svg
    tmp/main --level hard --pairs 6 --forgeries 6 --paper letter --seed 1826 --key key.svg > sheet.svg

| Option | Meaning | Default |
|-|-|-|
| `-o`, `--out FILE` | where to save the worksheet | standard output |
| `-k`, `--key FILE` | where to save the key | no key |
| `--level` | how large a forgery's mistake is: `easy` 3.2 to 4.0 mm, `medium` 2.3 to 2.9 mm, `hard` 1.5 to 2.0 mm | `medium` |
| `--pairs N` | 1 to 6, which is what fits on a page at full size | 5 |
| `--forgeries N` | 0 up to the number of pairs | half of the pairs, rounded up |
| `--seed N` | 0 to 4294967295 | a new one |
| `--paper` | `a4` or `letter` | `a4` |

Open the pages in a browser and print them at 100%. The footer has a 5 cm ruler to check that by, and the seed, level and counts that make the same sheet again. On a hard sheet, solvers may want to cut the halves out.

It exits with 2 for a wrong option or if both pages would go to one file, and with 1 if a page can't be written.

## What's proved
These hold for every sheet, before it's drawn:
- It has the level, and as many true halves and forgeries, as the options ask for. There are enough placements, letters and grains for them all.
- Every true half has exactly one partner, an opposite half with the same notches and split. A forgery has none.
- If two halves' notches or splits aren't the same, some notch's edge or some bend differs by at least 1.5 mm. Between different sticks, some notch's edge differs by at least 5 mm.
- A forgery differs from a true half on the sheet in just one notch or one bend, by an amount in the range that the table gives for its level. A harder level's range is wholly below an easier one's. A stick has at most one forgery.
- Each row of the key holds a true pair, and any forgery in it is a copy of one of that pair. Every half is in exactly one row.
- The ring that's worked out for a forgery takes in both the wrong mark and the real one, which is a bend or the rim of a notch. It's at most 15 mm across.

The proofs stop at those numbers. They don't cover the SVG that's written from them, its size on paper, the key's dashes and wording, or whether the placements keep the halves apart and the letters tell them apart. Nor do they cover reading the options or saving the pages, or show that the random retries finish.

## What's checked at run time
- Every carving, true or forged, is drawn again until its notches are distinct and its bends are clear peaks and valleys.
- The halves are scattered again until the boxes around them are 2.5 mm apart.

## What's only tested
src/printer.tests works out where each shape of a finished page lands on paper, after every transform, and refuses any SVG that it doesn't know. Other tests use it to solve generated sheets from their pictures, on both papers, and check that:
- the partners and the sizes of the differences are the same on paper, and the instructions give the right counts
- every half is at full size, and the ruler is 5 cm long
- in the key, the halves of a pair meet along their split, and each forgery lies against the half that it pretends to match
- the key has the worksheet's halves and letters, each ring is around its mistake, the dashes follow the real mark, and the words give the right notch, size and direction
- both pages fit inside margins of 10 mm, and the halves, writing, answer boxes and rows keep clear of each other, with 2.5 mm around each scattered half
- notches, outlines and letters are dark enough to show, and a forgery has the same grain and ink as the real half

The tests have no fonts, so they estimate the room that writing takes, and a wide font takes more. The pages ask for Georgia, Times New Roman or Liberation Serif. If DejaVu Serif stands in for those, the longest lines reach 3 mm into the right margin. No test renders a page or prints one.

Other tests check that the options reach both pages, that a seed repeats its sheet, that one known seed still gives its old answers, and that a forgery isn't usually the twin with the wider notch or the taller bend. That carving and scattering finish is only tested too. The fullest sheet takes about 10 ms.

test/one_file.sh checks that the two pages can't be sent to one file, by any mix of names, links and redirects. The program can't see past a pipe, so `--key x.svg | tee x.svg` isn't refused, and loses a page.
