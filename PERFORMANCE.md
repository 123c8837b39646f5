# Performance

README.md says which uses are slow. This page has the measurements behind its warnings, and names the benchmark for those that have one. A *chain* is a map whose judge supplies "is it the stored key?", so that each entry is one level deeper than the last.

## Inserting and reorganizing

With 100,000 entries, inserting one took about 2 µs apart from its tests, and reorganizing around 32 surveyed tests took 20 s (bench/main.stet).

Each pass of `reorganize` tries every test on every entry at every level. Where each test picks out one entry and all are surveyed, it took 25 s for 500 entries, and 7 minutes for 1,000.

It found the cheapest tree for seven in ten random maps of up to 50 entries. For 20,000 maps of up to 24 entries, with removals and partly recorded tests, it found the cheapest 96% of the time, was more than 10% over 22 times, and was 20% over at worst. tests/quality.tests has that worst map, and the one that ends at 25 times the cheapest.

## Exploring

This is the total cost on drawn maps of 1,000 entries, with 32 offered tests that cost from 1 to 20 (bench/explore.stet). test/explore_table.sh checks every number in it.

| The map, as it was grown | Before | With a tenth of a survey's cost | With a third | After a survey | What the survey costs |
|-|-:|-:|-:|-:|-:|
| Balanced: each test is a coin toss | 106,982 | 48,853 | 42,654 | 40,999 | 248,018 |
| Lopsided: most tests pick out few entries | 118,547 | 82,201 | 73,610 | 70,096 | 236,951 |
| Wide: one test, which costs 300, names every entry | 300,000 | 183,054 | 43,198 | 40,988 | 355,000 |
| Chain: "is it the stored key?" for each entry | 5,226,843 | 52,819 | 41,270 | 38,411 | 355,000 |

With 10,000 entries, exploring's own work took under 2 s for the first three shapes. For the chain, which has 50 million recorded outcomes, it took 10 to 20 s, and the program took 5.5 GB. That holds too if the offered tests leave the chain deep (bench/deep.stet). With a budget of 1,500 and all its listed tests on offer, a shallow map of 100,000 graders took 4 s (bench/listed.stet).

Two shortcuts keep those times down. In a deep tree it weighs its tests at only some levels (planning/pace.stet), and with more than 256 tests on offer it weighs only a shortlist in each part of the tree (exploring/shortlist.stet).

Each run takes some 5 µs apart from the test itself. With their listed tests and a budget of a billion, 100,000 graders took 5 million runs and 37 s, and a chain of 10,000 took 2 million runs and 33 s.

After exploring had run 32 tests that didn't pay on a chain of 10,000, reorganizing took 90 s, and so would exploring again.

## Forgetting

Forgetting the tests that a tuned map no longer asks took 1 s for the 99,999 tests of 100,000 graders, 3 s for the 8 million outcomes of a chain of 4,000, and 16 s for the 50 million of a chain of 10,000 (bench/unasked.stet). An entry's room for outcomes shrinks each time that a third of them have gone. The first calls after any other change took 20 to 50 ms each for 100,000 entries.

Forgetting a test that the tree asks took about 1 s for 100,000 entries, and 7 s for a chain of 10,000 (bench/forget.stet). The two tries at a test that 16,384 entries needed took 0.1 s (bench/two_tries.stet).

Where one test named every entry, and its stand-ins each picked out one, replacing it took 6 s for 1,000 entries, and 50 s for 2,000.

## Large tests

README.md's example takes 2.5 s, since each frozen test is hashed in full whenever it's looked up. slow/large_tests_memory.sh measures its memory.
