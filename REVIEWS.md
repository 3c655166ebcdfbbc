# Reviews

## 2027-01-08, at abd598c
I found two small bugs, both where a tab meets a `#` in the title or the coordinates. I found no wrong value, missed contradiction or panic.

### Bugs
1. **A title loses a word such as `#3` if a tab follows `spacetime`.**

       sed '2s/.*/spacetime\tRun #3/' samples/kerr.curv > tmp/a.curv
       tmp/main rewrite tmp/a.curv

   - Right: `spacetime Run #3`. README.md says that a word such as `#3` in the title, after a single space, starts no comment. NOTES.md agrees, and so does the old reader.
   - Seen: `spacetime Run`, with exit code 0 and no warning. `compare` says that the old reader has a different title.

2. **A comment is kept as title or as coordinates in a file that's indented with tabs.**

       sed '2s/$/  # from Visser/; s/^  /\t/' samples/kerr.curv > tmp/b.curv
       tmp/main rewrite tmp/b.curv

   - Right: the text of samples/kerr.curv. README.md lets such a `#` be part of the title only "if the file has no tab and no other comment", and the old writer can't have written this file.
   - Seen: `spacetime Kerr, M = 1, a = 1/2  # from Visser`. A tab at the end of a line gives the same, while one in the middle of a line gives the right answer.
   - Likewise, in a file with no point and a tab before `tensor g ab`, `coordinates t x # my note` is written back whole, as five coordinates in place of two.

### Known gaps, for the owner to decide
README.md or NOTES.md allows each of these, and I saw each happen.
- **A comment can become a coordinate, and hide a typo.** `coordinates t x` with `point p 0 0 0` is refused. With `coordinates t x #SI`, `check` passes, even if the file has other comments. `expand` then prints `g[t,#SI] = 0`, and a sound metric "has no inverse".
- **An edit elsewhere can shorten the title or the coordinates.** Add a comment on a line of its own, as was always allowed, and `rewrite` turns the title `Run # 3` into `Run` with no warning. A tab before an entry's `=` does so too. With such a comment, the title `# 3` is refused, and `coordinates t #x` loses `#x` if the file has no point.
- **A comment on the title often stays in it.** `rewrite` keeps `spacetime Kerr  # from Visser` if that's the file's only comment, and `spacetime Kerr #checked by hand` even if it isn't.
- **An incomplete line can pass.** `tensor # later` declares a tensor named `#` with five indices, and `point # 0 1 0 0` declares a point.
- **A missing table lets a typo past an equation.** With `g` deleted at `north` and a wrong sign in `R` there, `check --equation` exits with 0. It names the skipped point and says "1 of 2 points", but a script that reads only the exit code would miss that.

### What I tried
- 3,000 random tables against a separate model, with and without comments and CR LF. The verdicts and components agreed, no entry was reported twice, and deleting the reported entries left no conflict.
- 1,500 files from the old writer with awkward names, all reproduced byte for byte. With comments added, 89 were refused because their title or first coordinate starts with `#`, as in the second gap. The rest expanded as before.
- 4,000 damaged copies of the Kerr sample, which caused no panic. The sample was refused when cut at any byte before the end of `end`, when doubled, and when put inside itself.
- `rewrite` onto its input by name, by links and by `/dev/stdin`, which is refused, though it can't see through `cat FILE |`. Also piping it into itself, a full disk, a byte order mark, odd file names, and sums that start with a minus sign.
- Large inputs. Time grows about in step with the file: at 4,000 Kerr points, `check` took 0.4 s, the Kretschmann scalar 1.5 s and `rewrite` 11 s. Cubic and quartic scalars in 26 dimensions, or in 10 with a dense metric, and fractions of 100,000 digits each took under a second. The Euler density in 8 dimensions took 3 s.

### What's called proved
README.md said more than is proved about points and metrics, and is corrected in the next commit. In a scratch copy, I made `site.survey` work the first good point in place of every later one, and call every refused metric unsymmetric. Its claims were still proved, though the tests failed. The committed code has neither fault.
