# Reviews

## 2027-01-07, at 616e637
No bug was found.

### What I tried
- I solved 2,340 sheets from their SVGs with a checker of my own: every level and pair of counts, both papers, the least and greatest seeds, with and without `--example`. The partners, spacing, examples, rings and the key's measurements were all right.
- I made the largest pack for each of the 27 pairs of counts, with examples where they're allowed, and with seeds that wrap round to 0. The pages, keys, HTML files and lists agreed, and each worksheet matched the one made alone. The slowest took 1.6 s.
- 162 sheets and keys are byte for byte those of 2f5f26e, from before packs.
- slow/print.py passes, with and without `--example`. I also looked at the fullest sheet and key in Chromium, with their usual font and with DejaVu Serif. No real paper or other browser was tried.
- I tried wrong and repeated options, odd and long names, links, pipes, closed and full outputs, writes cut short, a pack inside a pack, a folder renamed during a run, runs at once, and a killed run.

### For the owner to decide
Each of these is allowed by NOTES.md or README.md, but could hurt a user. I saw them all.
1. **Two sheets in a pack can leave the same pairs to find.** With `--pack p --easy 15 --pairs 2 --example --seed 1`, sheet 2 shows B+C and sheet 3 shows C+E, and both leave just A+D. A child who copies gets the pair right, and only the forged letter wrong. Nine of those 15 sheets share their remaining pair with another. So do sheets 16 and 23 of `--easy 30 --pairs 3 --forgeries 1 --seed 1`, for both of theirs. It didn't happen in 30 packs of thirty at the default size. It follows from the ticket's rule that a pack keeps its seeds.
2. **If every pair has a forgery, the example settles one.** `--pairs 2 --forgeries 2 --example --seed 1` fills in B+E, so B's lookalike, C, is known to be forged without finding its mistake.
3. **A killed pack can leave a hidden file that blocks the next try.** After `kill -9` during a pack of 99, the folder held `.sheet-11.svg.….saving~`. After `rm p/*` it looked empty, but the next run said "--pack has to name a new or empty folder", without naming the file.
4. **One refusal creates a file.** `--out x.svg --key x.svg`, where x.svg is new, exits with 2 and leaves the key in x.svg. NOTES.md says so, but the ticket for `--example` takes it that "any refusal" creates nothing.
5. **`--key x.svg | tee x.svg` loses the key,** and exits with 0.

The owner has already settled two other gaps that I saw. A forged notch's cut-out shape can be just 0.8 mm from the real one (`--level hard --pairs 5 --forgeries 5 --seed 4787`). And two runs that save to the same `--out` and `--key` at once left one's key with the other's worksheet, in 21 of 100 tries.
