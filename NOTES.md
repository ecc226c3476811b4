# Notes

## Open questions about the spec
None.

## Rules that must always hold
1. Every true half has exactly one partner on the sheet, and a forgery has none. A partner is an opposite half with the same notches and the same split, so a forgery with a wrong bend has none.
2. Two halves that don't match differ by enough to see in print: at least 1.5 mm, and at least 5 mm in some notch if they're of different sticks. The measure is the furthest that any bend, or any edge of a notch's dark groove, is from its place on the other half.
3. A harder sheet's forgeries are closer to the real halves, by that measure, than any on an easier sheet.
4. A forgery has one altered notch or bend, and nothing else gives it away.
5. The key is right: it joins the true pairs, circles each mistake and gives its real size.
6. Every half is whole on the page, at full size, and clear of the other halves and the writing. The key fits its page too, and the footer's ruler is 5 cm long.
7. The same options and seed make the same sheet and key again. That includes later versions, since a sheet may be printed long before its key is wanted.
8. An example is a true pair on its sheet, and the key marks that same pair. It gives nothing else away: another pair is left to match, no forgery is a copy of either of its halves, and its letters don't tell which others are forged. Asking for one changes no half, letter, place or answer, nor a pack's seeds or marking list.
9. No two sheets in a pack have the same answers, which means the same pairs of letters.
10. Every rule for a single sheet holds for each page of a pack, also as printed from sheets.html and keys.html. A sheet's number leads to its own key and its own line of the marking list, and its footer makes the same puzzle and example again without the pack. sheets.html holds no answers but the examples.
11. A pack goes only into a new or empty folder, so old keys never lie beside new sheets. If two runs make a pack in one folder at once, one makes it and the other is refused.
12. Every refusal exits with 2, explains itself on standard error, prints nothing else, and leaves no file or folder created, changed or removed.

## Other rules
- A stick is 76 by 18 mm, with four notches and eight bends. It has a square end and a pointed end, so a half can't be joined the wrong way round.
- Halves are turned but never mirrored. They're lettered from A, leaving out I, O and Q.
- The kinds of mistake take turns: a moved notch, a wider or narrower notch, and a raised or lowered bend.
- The paper changes only the margins, so a seed gives the same puzzle on both sizes.
- On a sheet with an example, the "Forgeries" boxes are 4 mm lower, to make room for its caption.
- In a pack, a worksheet's "Name" line is between the title and the number. It's at least 5 cm long, with 10 mm to write in.
- A single sheet's key is saved first, and no worksheet is made if that fails. If the worksheet then fails, the new key stays.
- The two pages can't go to one file, pipe or device, whether the worksheet gets there by `--out` or by standard output. If only the disk can tell that two names are one new file, as when it ignores case, the key is saved and then removed again.
- A link to an empty folder will do for a pack, and a broken link is refused. A missing parent counts as a folder that can't be written, and exits with 1.
- When a refusal names what a folder holds, a name that isn't a plain word is in quotes. Its quotes, backslashes, control characters and any bytes that aren't UTF-8 are escaped, as in `"two\x0alines"`.
- In a pack, each key is saved before its worksheet, and answers.txt is last, so a folder that has answers.txt has the whole pack.
