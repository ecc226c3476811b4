# Reviews

## 2027-01-07, at 616e637
No bug was found.

### What I tried
- I solved 2,340 sheets from their SVGs with a checker of my own: every level and pair of counts, both papers, the least and greatest seeds, with and without `--example`. The partners, spacing, examples, rings and the key's measurements were all right.
- I made the largest pack for each of the 27 pairs of counts, with examples where they're allowed, and with seeds that wrap round to 0. The pages, keys, HTML files and lists agreed, and each worksheet matched the one made alone. The slowest took 1.6 s.
- 162 sheets and keys are byte for byte those of 2f5f26e, from before packs.
- slow/print.py passes, with and without `--example`. I also looked at the fullest sheet and key in Chromium, with their usual font and with DejaVu Serif. No real paper or other browser was tried.
- I tried wrong and repeated options, odd and long names, links, pipes, closed and full outputs, writes cut short, a pack inside a pack, a folder renamed during a run, runs at once, and a killed run.

### For the owner to decide
Each of these is allowed by NOTES.md or README.md, but could hurt a user. I saw them all.
1. **Two sheets in a pack can leave the same pairs to find.** With `--pack p --easy 15 --pairs 2 --example --seed 1`, sheet 2 shows B+C and sheet 3 shows C+E, and both leave just A+D. A child who copies gets the pair right, and only the forged letter wrong. Nine of those 15 sheets share their remaining pair with another. So do sheets 16 and 23 of `--easy 30 --pairs 3 --forgeries 1 --seed 1`, for both of theirs. It didn't happen in 30 packs of thirty at the default size. It follows from the ticket's rule that a pack keeps its seeds.
2. **If every pair has a forgery, the example settles one.** `--pairs 2 --forgeries 2 --example --seed 1` fills in B+E, so B's lookalike, C, is known to be forged without finding its mistake.
3. **A killed pack can leave a hidden file that blocks the next try.** After `kill -9` during a pack of 99, the folder held `.sheet-11.svg.….saving~`. After `rm p/*` it looked empty, but the next run said "--pack has to name a new or empty folder", without naming the file.
4. **One refusal creates a file.** `--out x.svg --key x.svg`, where x.svg is new, exits with 2 and leaves the key in x.svg. NOTES.md says so, but the ticket for `--example` takes it that "any refusal" creates nothing.
5. **`--key x.svg | tee x.svg` loses the key,** and exits with 0.

The owner has already settled two other gaps that I saw. A forged notch's cut-out shape can be just 0.8 mm from the real one (`--level hard --pairs 5 --forgeries 5 --seed 4787`). And two runs that save to the same `--out` and `--key` at once left one's key with the other's worksheet, in 21 of 100 tries.

## 2027-01-07, second review, at 7fe4835
No bug was found. I looked where the review above didn't.

### What I tried
- **The release build.** It passes the three scripts in test/. On 810 sheets and keys, of every level and pair of counts, it agrees byte for byte with `stet build`, and with the first finished version, 842001a.
- **Whether anything else gives a forgery away.** I solved 19,800 sheets from 200 packs of 99, and each agreed with its marking list. I compared their 89,100 forgeries with the real halves by 18 measures, such as letter, place, angle, distance from the partner, notch width and height of bend. None picks the forgery more than 51.1% of the time, which is within chance. A forged bend's outline was always at least 1.5 mm from the real one. No run failed or took a second.
- **The pages as pixels,** in Chromium. Pages 1, 2, 11 and 12 of both HTML files look like their SVGs. A hard sheet and its key can still be read in gray.
- **The surroundings.** I tried Ctrl-C, SIGTERM and SIGHUP during a pack, printing to a socket, a terminal and a full non-blocking pipe, a locked or deleted folder, few file descriptors, umasks and locales. I also tried `-`, empty values, joined values and odd ways to write a seed. No run claimed a success that it hadn't had.
- I couldn't try real paper, Georgia, another browser or processor, or a user who lacks permission to write.

### For the owner to decide
The tickets, NOTES.md or README.md allow each of these, but they could hurt a user. I saw them all.
1. **Packs with nearby seeds have mostly the same sheets.** With `--easy 10 --medium 12 --hard 8`, `--seed 1` and `--seed 2` share 27 of their 30 puzzles, and the second pack's sheet 1 is the first's sheet 2. A teacher who numbers classes or years that way gets no warning. It follows from the rule that a pack's seeds count up.
2. **Two sheets in a pack can have nearly the same answers.** In README.md's own pack (`--easy 10 --medium 12 --hard 8 --seed 1826`), sheets 5 and 28 share four of their five pairs: A+E, B+G, F+N and H+L. That happened in 2 of 50 other packs of that size. In 41 of the 50, some two sheets had the same three forged letters.
3. **With no forgeries, the level changes nothing.** `--forgeries 0 --seed 1` makes the same page at `--level easy` and `--level hard`, but for that word in the footer. So such a pack is labelled as graded, but isn't.
4. **Ctrl-C is enough to leave the hidden file** of item 3 in the review above, which used `kill -9`. It did so in 13 of 24 interrupted packs of 99. After `rm p/*`, the folder looks empty and is still refused.
