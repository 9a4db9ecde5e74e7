# Measured time and memory

## Time

An open order's file grows by about a byte for each cell of each mask, however old, until the scene
is withdrawn or the order completes. Every command reads and checks the whole file, and one that
changes the order writes it all again. So time grows with the file. On 25 million cells with 31
daily masks, `status` took 2 seconds and an `add` of one small scene 3. With 62, they took 7 and 9.

Among many large masks, `best`, `close` and the `add` that completes an order take about three times
as long as `status`, and under five, even with hundreds to choose from. With 93 passes over 25
million cells, each a twelfth clear, `status` took 6 seconds, `best` and that `add` 17, and `close`
22. With 365 passes over a million cells, each 2% clear, `status` took 1 second and the others about
3. While an order is closed, `status` takes two or three times as long, since the delivery is
checked against the best day.

A long history costs no look at the whole region for each of its days. With 60,000 tiny scenes over
30,000 days and `--days 3650`, `status` and `best` each took under 0.1 seconds. Only an `add` that
goes through those days, as for a late mask, looks at the date of each scene that was fresh on each
of them.

On 25 million cells, `strips` took about 0.2 seconds with or without `--min-height`, however large
that was. Strips that nest inside one another cost more: 1,250 of them with `--width 5000` took 7
seconds.

## Memory

The rule for memory in README.md was measured by hand on 30 orders, with 2 to 70,000 columns and up
to 400 million cells. The most that a command used was from about half the sum to 96% of it. These
were the peaks on 25 million cells:

| Order | File | `status` | `best` | Small `add` | `close` | `status` once closed | The rule |
|-|-|-|-|-|-|-|-|
| One pass over a tenth | 28 MB | 290 MB | 470 MB | 340 MB | 570 MB | 510 MB | 730 MB |
| The same, once that has aged | 28 MB | 510 MB | 510 MB | 510 MB | 570 MB | 510 MB | 730 MB |
| 31 daily masks, all fresh | 800 MB | 1.8 GB | 1.8 GB | 2.7 GB | 2.9 GB | 2.1 GB | 3.5 GB |
| 62 daily masks | 1.6 GB | 3.6 GB | 3.6 GB | 5.0 GB | 5.3 GB | 3.7 GB | 6.2 GB |
| 1.5 million scenes of 5 by 5 | 190 MB | 1.2 GB | 1.7 GB | 1.5 GB | 1.9 GB | 1.8 GB | 2.7 GB |
