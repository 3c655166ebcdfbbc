# Reviews
The five bugs in the first two reviews have since been dealt with, and so has the gap that let an edit elsewhere shorten the title or the coordinates. README.md gives today's rules.

## 2027-01-08, at abd598c
I found two small bugs, both where a tab meets a `#` in the title or the coordinates. I found no wrong value, missed contradiction or panic.

### Bugs
1. **A title loses a word such as `#3` if a tab follows `spacetime`.**

       sed '2s/.*/spacetime\tRun #3/' samples/kerr.curv > tmp/a.curv
       tmp/main rewrite tmp/a.curv

   - Right: `spacetime Run #3`. README.md says that a word such as `#3` in the title, after a single space, starts no comment. NOTES.md agrees, and so does the old reader.
   - Seen: `spacetime Run`, with exit code 0 and no warning. `compare` says that the old reader has a different title.

2. **A comment is kept as title or as coordinates in a file that's indented with tabs.**

       sed '2s/$/  # from Visser/; s/^  /\t/' samples/kerr.curv > tmp/b.curv
       tmp/main rewrite tmp/b.curv

   - Right: the text of samples/kerr.curv. README.md lets such a `#` be part of the title only "if the file has no tab and no other comment", and the old writer can't have written this file.
   - Seen: `spacetime Kerr, M = 1, a = 1/2  # from Visser`. A tab at the end of a line gives the same, while one in the middle of a line gives the right answer.
   - Likewise, in a file with no point and a tab before `tensor g ab`, `coordinates t x # my note` is written back whole, as five coordinates in place of two.

### Known gaps, for the owner to decide
README.md or NOTES.md allows each of these, and I saw each happen.
- **A comment can become a coordinate, and hide a typo.** `coordinates t x` with `point p 0 0 0` is refused. With `coordinates t x #SI`, `check` passes, even if the file has other comments. `expand` then prints `g[t,#SI] = 0`, and a sound metric "has no inverse".
- **An edit elsewhere can shorten the title or the coordinates.** Add a comment on a line of its own, as was always allowed, and `rewrite` turns the title `Run # 3` into `Run` with no warning. A tab before an entry's `=` does so too. With such a comment, the title `# 3` is refused, and `coordinates t #x` loses `#x` if the file has no point.
- **A comment on the title often stays in it.** `rewrite` keeps `spacetime Kerr  # from Visser` if that's the file's only comment, and `spacetime Kerr #checked by hand` even if it isn't.
- **An incomplete line can pass.** `tensor # later` declares a tensor named `#` with five indices, and `point # 0 1 0 0` declares a point.
- **A missing table lets a typo past an equation.** With `g` deleted at `north` and a wrong sign in `R` there, `check --equation` exits with 0. It names the skipped point and says "1 of 2 points", but a script that reads only the exit code would miss that.

### What I tried
- 3,000 random tables against a separate model, with and without comments and CR LF. The verdicts and components agreed, no entry was reported twice, and deleting the reported entries left no conflict.
- 1,500 files from the old writer with awkward names, all reproduced byte for byte. With comments added, 89 were refused because their title or first coordinate starts with `#`, as in the second gap. The rest expanded as before.
- 4,000 damaged copies of the Kerr sample, which caused no panic. The sample was refused when cut at any byte before the end of `end`, when doubled, and when put inside itself.
- `rewrite` onto its input by name, by links and by `/dev/stdin`, which is refused, though it can't see through `cat FILE |`. Also piping it into itself, a full disk, a byte order mark, odd file names, and sums that start with a minus sign.
- Large inputs. Time grows about in step with the file: at 4,000 Kerr points, `check` took 0.4 s, the Kretschmann scalar 1.5 s and `rewrite` 11 s. Cubic and quartic scalars in 26 dimensions, or in 10 with a dense metric, and fractions of 100,000 digits each took under a second. The Euler density in 8 dimensions took 3 s.

### What's called proved
README.md said more than is proved about points and metrics, and is corrected in the next commit. In a scratch copy, I made `site.survey` work the first good point in place of every later one, and call every refused metric unsymmetric. Its claims were still proved, though the tests failed. The committed code has neither fault.

## 2027-01-08, second review, at 4c92a23
I found two kinds of sum that take minutes where seconds would do, and a sound file that `rewrite` can't write. I found no wrong value, missed contradiction, lost data or panic. The code hasn't changed since the review above, so its two bugs are still open.

### Bugs
The first two use this 2 KB file. It has one point in nine dimensions, with a flat metric, a Kerr–Schild metric `g`, a five-form `F` and the Levi-Civita tensor `eps`. `check` reads it in 0.5 s.

    python3 - > tmp/nine.curv <<'END'
    n, k = range(9), [4, 1, 1, 1, 1, 1, 1, 1, 3]
    print("curvature-components 1\nspacetime Nine\ncoordinates", *n, "\npoint p", *n)
    for name, m in ("flat", 0), ("g", 1):
        print(f"tensor {name} ab\nat p")
        for a in n:
            for b in n: print(f"[{a},{b}] =", (a == b) * (1 if a else -1) + m * k[a] * k[b])
    for name, s in ("F", "abcde"), ("eps", "abcdefghi"):
        print(f"tensor {name} {s}\nsymmetry {s} = -ba{s[2:]}\nsymmetry {s} = {s[1:]}a")
        print(f"at p\n{list(n[:len(s)])} = 1")
    print("end")
    END

1. **A Hodge dual takes minutes and gigabytes if the upper indices are written on `eps`.**

       tmp/main contract tmp/nine.curv --nonzero '1/120 eps[a,b,c,d,^e,^f,^g,^h,^i] F[e,f,g,h,i]'

   - Right: 504 lines, in seconds. The equal sum `1/120 eps[a,b,c,d,e,f,g,h,i] F[^e,^f,^g,^h,^i]` prints them in 1.5 s and 0.2 GB. Both spellings are usual, and README.md doesn't say that the choice matters.
   - Seen: the same lines, after 153 s and 6.6 GB.
   - In ten dimensions, where supergravity's five-form is checked against its dual, the quick spelling took 16 s and 2 GB. I stopped the slow one at 9 GB, after 52 s with no output.

2. **Two Levi-Civita tensors with free indices take six minutes to contract, even with a flat metric.**

       tmp/main contract tmp/nine.curv --nonzero --metric flat 'eps[a,b,c,d,e,f,g,h,i] eps[^j,^k,^l,^m,^e,^f,^g,^h,^i]'

   - Right: 72,576 lines, a multiple of the generalized Kronecker delta, in seconds. A short Python script with the old reader and exact fractions wrote them in 29 s, and the program sums over all nine letters in 4 s.
   - Seen: the same lines, after 377 s. In eight dimensions, it takes 19 s.

3. **`rewrite` fails if the title has a tab inside it.** No `#` is involved.

       sed '2s/, /,\t/' samples/kerr.curv > tmp/c.curv
       tmp/main rewrite tmp/c.curv

   - Right: the file in the old writer's layout, as NOTES.md promises for an edited file, or at least a refusal that names the line and the tab. Tabs are allowed, `check` passes the file, and `compare` says that both readers agree.
   - Seen: `the old writer failed: ValueError: bad title`, with exit code 3. Nothing is lost.

### More known gaps, for the owner to decide
NOTES.md allows both of these, and I saw both happen.
- **Forgetting `--stored` gives a wrong number with no warning.** With Kerr's `R` stored as `R[^a,b,c,d]`, the Kretschmann scalar at `equator` is printed as 1876913/13305708 in place of 16/243. A file can't record its heights, and `check` applies one `--stored` to all its files. So given that file and the sample together, it fails the vacuum equation for one of them, with the option or without it.
- **One tensor of high rank makes the rest of its file unusable.** With `eps` in eleven dimensions, a file of 379 bytes had taken 9 GB and 68 s when I stopped it, though the sum was only `g[^a,a]`. In ten dimensions, `check` took 3.5 s, but `rewrite` took 120 s and over 3 GB.

### What I tried
Apart from the above, all of these behaved.
- 1,500 random files of up to seven dimensions and five points, mixing sound, singular, unsymmetric and missing metrics, with tables out of order. A separate model agreed on each exit code, reason and point, and on a failed equation's count, first index and values.
- 1,500 random identities against a model. Each explanation had the right terms, signs, line numbers and total, and no broken sum was missed.
- 200,000 fractions made to strain cancelling, such as Fibonacci pairs and numbers beside 2^62, 2^64 and 2^128. Sums, products and reciprocals matched Python's, and none hung.
- Every allowed Unicode character as a point's name, through `rewrite`. Also ASCII punctuation, odd spaces and direction marks in titles and all kinds of name, through `rewrite`, `compare`, `contract` and `--stored`.
- About 40 odd commands: malformed sums, repeated, misplaced and empty options, bad files among good ones, and `--out` paths that can't be written.
- 100 pairs of `rewrite` runs saving to one file at once, with one run sent a kill in half of them. The file was always whole and kept its mode, and nothing was left beside it.
- 100,000 tensors, 200,000 conflicting entries, a broken identity in a table of 160,000 entries, 1,000 coordinates, 2,000 equations, a term with all 52 letters, and `compare` on 5,000 files of which the old reader refuses half. Each took under 5 s.

I didn't go through what README.md calls proved, since the issue left that out.
