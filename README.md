# Match the Split Sticks

Makes a family worksheet about tally sticks, as an SVG page. It notches some sticks, splits each along a jagged line, and scatters the turned halves among forgeries that have one notch or one bend wrong. The key rejoins the pairs, circles each forgery's mistake, and says how many millimetres it is from the real half.

## Running it
Build it with `stet build`, which writes tmp/main.

    tmp/main --out sheet.svg --key key.svg
    tmp/main --level hard --pairs 6 --forgeries 6 --paper letter --seed 1826 --key key.svg > sheet.svg

| Option | Meaning | Default |
|-|-|-|
| `-o`, `--out FILE` | where to save the worksheet | standard output |
| `-k`, `--key FILE` | where to save the key | no key |
| `--level` | how large a forgery's mistake is: `easy` 3.2 to 4.0 mm, `medium` 2.3 to 2.9 mm, `hard` 1.5 to 2.0 mm | `medium` |
| `--pairs N` | 1 to 6, which is what fits on a page at full size | 5 |
| `--forgeries N` | 0 up to the number of pairs | half of the pairs, rounded up |
| `--seed N` | 0 to 4294967295 | a new one |
| `--paper` | `a4` or `letter` | `a4` |

Open the pages in a browser and print them at 100%. The footer has a 5 cm ruler to check that by, and the seed, level and counts that make the same sheet again. On a hard sheet, solvers may want to cut the halves out.

It exits with 2 for a wrong option, and with 1 if a page can't be written.

## What's proved
These hold for the notches and splits of every puzzle, before they're drawn:
- There are as many true halves and forgeries as were asked for.
- Every true half has exactly one partner, an opposite half with the same notches and split. A forgery has none.
- If two halves' notches or splits aren't the same, some notch's edge or some bend differs by at least 1.5 mm.
- A forgery differs from a true half on the sheet in just one notch or one bend, by an amount in its level's range. A harder level's range is wholly below an easier one's.

## What's only tested
The drawing and the key aren't proved. src/printed.tests reads generated pages back, solves them by measuring the outlines, and checks that:
- the partners and the sizes of the differences are the same in the picture
- the key has the right pairs and letters, and circles and measures each mistake correctly
- a forgery has the same grain as the real half
- halves stay inside the margins, clear of the writing and at least 2.5 mm apart

Other tests check that a seed repeats its sheet, and that a forgery isn't usually the twin with the wider notch or the taller bend. Carving and scattering retry at random until their result is allowed, and it's only tested that they finish. The fullest sheet takes about 10 ms.
