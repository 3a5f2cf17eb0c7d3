# Reviews

## 2027-01-07, at f129934
No bug was found.

What was tried:
- **The text,** against a new model in exact fractions, on 2 million cases in every kind of format. They included both sides of every power of ten, every power of two, true ties of up to 1,073 places, near ties built from continued fractions, and NaNs with payloads.
- **The buffer,** in an optimized build. Each case was written to one that was empty, a byte short, exact and roomy, with marked bytes on both sides.
- **Other builds.** The same cases passed with `--dev`, and 200,000 more with each of `--no-avx512`, `--min`, JavaScript and Wasm. So did 160 constant formats, whose writer is picked at compile time, on 4,000 doubles each. Valgrind found nothing in 100,000 cases. An ARM build compiles, but wasn't run.
- **The limits.** With 2^56 places, digits or width, a short buffer is told its size at once.
- **An importer.** It can be released with `claim never panics` around `write`, or with `must only panic explicitly`.
- **The benchmarks and the demo.** Most times were within a quarter of README.md's. A percentage in a column took 31 ns, against a ledger amount's 25.

For the owner to decide. README.md names the first two.
- A program that says `must not panic` can't be released if it calls `write`, though no call can panic. The refusal came after nearly three minutes.
- `Format { ..format, separator }` panics if the separator comes from input and is `:point`, since that's the default mark. `with_punctuation` is the safe way.
- `Size.of` accepts any count up to 2^56. So a program that checks its input as README.md says, and then grows its buffer as the demo does, runs out of memory on 2^50 places. README.md could tell callers to set a limit of their own.
