# Notes

## Open questions about the spec
None.

## Rules that must always hold
1. Every true half has exactly one partner on the sheet, and a forgery has none. A partner is an opposite half with the same notches and the same split, so a forgery with a wrong bend has none.
2. Two halves that don't match differ by enough to see in print: at least 1.5 mm. For a notch, that's measured at the edge of the dark groove.
3. A harder sheet's forgeries are closer to the real halves than any on an easier sheet.
4. A forgery has one altered notch or bend, and nothing else gives it away.
5. The key is right: it joins the true pairs, circles each mistake and gives its real size.
6. Every half is whole on the page, at full size, and clear of the other halves and the writing. The key fits its page too, and the footer's ruler is 5 cm long.
7. The same options and seed make the same sheet and key again. That includes later versions, since a sheet may be printed long before its key is wanted.
8. No two sheets in a pack have the same answers, which means the same pairs of letters.
9. A sheet's number leads to its own key and its own line of the marking list, and its footer makes the same puzzle again without the pack.
10. Every rule for a single sheet holds for each page of a pack, also as printed from sheets.html and keys.html. sheets.html holds no answers but the examples that `--example` fills in.
11. A pack goes only into a new or empty folder, so old keys never lie beside new sheets.
12. The letters that `--example` fills in are a true pair on that sheet, and the key marks that same pair. A sheet has the same example in a pack as alone.
13. `--example` never changes the puzzle: a seed keeps its halves, letters, places and answers, and a pack keeps its seeds and marking list. It's refused with one pair, which would leave nothing to match.
14. No forgery on a sheet is a copy of either half of its example. So `--example` is refused if every pair has a forgery.
15. Every refusal exits with 2, explains itself on standard error, prints nothing else, and leaves no file or folder created, changed or removed.

## Other rules
- Halves are turned but never mirrored. A stick has a square end and a pointed end, so a half can't be joined the wrong way round.
- A stick is 76 by 18 mm, with four notches and eight bends.
- A stick has at most one forgery. The kinds of mistake take turns: a moved notch, a wider or narrower notch, and a raised or lowered bend.
- The notches of different sticks differ somewhere by at least 5 mm, at every level.
- The measure of a forgery's closeness is the furthest that any notch's edge or bend is from the real one.
- Halves are lettered from A, leaving out I, O and Q.
- The paper changes only the margins, so a seed gives the same puzzle on both sizes.
- The example isn't chosen by its letters, since "the first pair" would tell that every earlier letter is forged.
- "One pair is done for you." goes just below the filled boxes, and the "Forgeries" boxes move down 4 mm to make room.
- A single sheet replaces files that are already there, and its two files needn't change together. The key is saved first, and no worksheet is made if that fails. If the worksheet then fails, the new key stays.
- The two pages can't go to one file, pipe or device, whether the worksheet gets there by `--out` or by standard output. If only the disk can tell that two names are one new file, as when it ignores case, the key is saved and then removed again.
- A pack's pages are the single sheet's, plus "Sheet 7" at the top right of both and a "Name" line of at least 5 cm on the worksheet. The line is between the title and the number, with 10 mm to write in.
- A folder with only hidden files isn't empty. A link to an empty folder will do, and a broken link is refused. A missing parent counts as a folder that can't be written, and exits with 1.
- When a refusal names what a folder holds, a name that isn't a plain word is in quotes. Its quotes, backslashes, control characters and any bytes that aren't UTF-8 are escaped, as in `"two\x0alines"`.
- If two runs make a pack in one folder at once, one makes it and the other is refused.
- A pack that fails or is killed part way leaves the files that it had saved, so its folder has to be emptied before another try. Each key is saved before its worksheet, and answers.txt is last, so a folder that has answers.txt has the whole pack.
