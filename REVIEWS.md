# Reviews

## 2027-01-07, at f129934
No bug was found.

What was tried:
- **The text,** against a new model in exact fractions, on 2 million cases in every kind of format. They included both sides of every power of ten, every power of two, true ties of up to 1,073 places, near ties built from continued fractions, and NaNs with payloads.
- **The buffer,** in an optimized build. Each case was written to one that was empty, a byte short, exact and roomy, with marked bytes on both sides.
- **Other builds.** The same cases passed with `--dev`, and 200,000 more with each of `--no-avx512`, `--min`, JavaScript and Wasm. So did 160 constant formats, whose writer is picked at compile time, on 4,000 doubles each. Valgrind found nothing in 100,000 cases. An ARM build compiles, but wasn't run.
- **The limits.** With 2^56 places, digits or width, a short buffer is told its size at once.
- **An importer.** It can be released with `claim never panics` around `write`, or with `must only panic explicitly`.
- **The benchmarks and the demo.** Most times were within a quarter of README.md's. A percentage in a column took 31 ns, against a ledger amount's 25.

For the owner to decide. README.md names the first two.
- A program that says `must not panic` can't be released if it calls `write`, though no call can panic. The refusal came after nearly three minutes.
- `Format { ..format, separator }` panics if the separator comes from input and is `:point`, since that's the default mark. `with_punctuation` is the safe way.
- `Size.of` accepts any count up to 2^56. So a program that checks its input as README.md says, and then grows its buffer as the demo does, runs out of memory on 2^50 places. README.md could tell callers to set a limit of their own.

## 2027-01-07, at 4c7dbe6
No bug was found. This review looked where the one above didn't.

What was tried:
- **Every combination of a format's choices,** with 32 counts and 7 widths at the writers' limits, on 216 hard doubles. That's 110 million cases, from a released C library that imports the package, against a new model that rounds glibc's exact digits.
- **A hostile caller.** In that run, each buffer was exact or a byte short, and touched a page that can't be read or written. Four threads wrote at once, on 32 KB stacks. Three of them had another rounding mode, flushed subnormals to zero and trapped on float exceptions.
- **A processor without AVX2.** The same cases passed with the library made to take its older code, and a breakpoint in each AVX2 version, none of which was hit.
- **Huge numbers, written in full.** 18 texts of just over 2 or 4 GiB, by places, digits or width, were right, and each took under 0.2 s.
- **Huge counts in JavaScript and Wasm.** Counts and widths around 2^31, 2^32, 2^53 and up to 2^56 were told their exact size, and left the buffer alone.
- **The ticket.** Its cases' texts are right from a Python wheel. Against b098b9d, from before percentages, the report benchmark prints the same 172 MB in the same time, and the other benchmark's times differ by no more than its noise. A program written for that version still releases after an upgrade.
- **Percentages that people have,** such as 0, 1, whole percents, basis points and small fractions. They take about as long as ledger amounts. The worst were near ties, such as 0.1235 to 1 place, at 65 ns against 38.
- **An importer.** It can call `write` in a constant, and prove the package with `stet prove deps`. A `Format` that it reads from JSON is refused, with no panic, if its punctuation clashes or a count is out of range.
- **The gate** passes on a fresh clone. Nothing was run on ARM, RISC-V, Windows or a Mac.

For the owner to decide, besides the three above:
- bench/report.stet drops a format that it can't read, and only then counts them. Ten good formats and a misspelled `plian:places:9:0` run with no warning. With ten in all, a bad one is refused, so this takes two mistakes at once.
