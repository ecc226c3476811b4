# Notes

## Open questions about the spec
- **What is a partner?** The spec says that a forgery has no "partner with the same notches", but also that a forgery may have an altered bend, which leaves its notches as they were. Here a partner is an opposite half with the same notches *and* the same split. So a forgery with a wrong bend shares its notches with the stick that it copies, and still has no partner. The sheet tells the solver to check both.
- **How large is "large enough to see"?** The spec gives no number. Here it's 1.5 mm on a page printed at 100%, which is five times the width of an outline. It hasn't been tried on visitors.

## Rules that must always hold
1. Every true half has exactly one partner on the sheet, and a forgery has none.
2. Two halves that don't match differ by enough to see in print: at least 1.5 mm.
3. A harder sheet's forgeries are closer to the real halves than any on an easier sheet.
4. A forgery has one altered notch or bend, and nothing else gives it away.
5. The key is right: it joins the true pairs, circles each mistake and gives its real size.
6. Every half is whole on the page, at full size, and clear of the other halves and the writing.
7. The same options and seed make the same sheet and key again.
