# Notes

## Open questions about the spec
- **What is a partner?** The spec says that a forgery has no "partner with the same notches", but also that a forgery may have an altered bend, which leaves its notches as they were. Here a partner is an opposite half with the same notches *and* the same split. So a forgery with a wrong bend shares its notches with the stick that it copies, and still has no partner. The sheet tells the solver to check both. Every sheet with three or more forgeries has such a forgery, and that includes the default sheet. The alternative is to alter only notches.
- **How large is "large enough to see"?** The spec gives no number. Here it's 1.5 mm on a page printed at 100%, which is five times the width of an outline. It hasn't been tried on visitors. For a notch it's measured at the edge of the dark groove. The cut-out shape alone may differ by as little as 0.8 mm.
- **Should the two files change together?** The key is saved first. If the worksheet then fails, or the run is killed, the new key lies beside the old worksheet. Two runs that save to the same names at once can also leave one's key with the other's worksheet, and both succeed. The seeds in the footers show it, and the worksheet's footer makes its key again. The alternative is to replace both files or neither, under a lock, which wouldn't cover a printed worksheet.

## Rules that must always hold
1. Every true half has exactly one partner on the sheet, and a forgery has none.
2. Two halves that don't match differ by enough to see in print: at least 1.5 mm.
3. A harder sheet's forgeries are closer to the real halves than any on an easier sheet.
4. A forgery has one altered notch or bend, and nothing else gives it away.
5. The key is right: it joins the true pairs, circles each mistake and gives its real size.
6. Every half is whole on the page, at full size, and clear of the other halves and the writing. The key fits its page too, and the footer's ruler is 5 cm long.
7. The same options and seed make the same sheet and key again. That includes later versions, since a sheet may be printed long before its key is wanted.

## Other rules
- Halves are turned but never mirrored. A stick has a square end and a pointed end, so a half can't be joined the wrong way round.
- A stick is 76 by 18 mm, with four notches and eight bends.
- A stick has at most one forgery. The kinds of mistake take turns: a moved notch, a wider or narrower notch, and a raised or lowered bend.
- The notches of different sticks differ somewhere by at least 5 mm, at every level.
- The measure of a forgery's closeness is the furthest that any notch's edge or bend is from the real one.
- Halves are lettered from A, leaving out I, O and Q.
- The paper changes only the margins, so a seed gives the same puzzle on both sizes.
- Files that are already there are replaced. The key is saved first, and no worksheet is made if that fails. If the worksheet then fails, the new key stays.
- The two pages can't go to one file, pipe or device, whether the worksheet gets there by `--out` or by standard output. If `--out` and `--key` name one new file, it's left holding the key.
