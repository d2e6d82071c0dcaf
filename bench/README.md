# Benchmarks
To run one, build it first, since `stet run` doesn't optimize:

```sh
stet build bench/jobs.stet -o tmp/jobs && tmp/jobs
stet build bench/main.stet -o tmp/bench && tmp/bench
```

Each line ends with a count or a checksum of the answers. A change that keeps the answers keeps those too.

bench/jobs.stet times three jobs, the near searches and renames. These times are from one machine with four cores, whose times vary by a third.

| Job | Time | Peak memory, with the input |
|-|-|-|
| 300,000 recipes of 4 to 14 names: stored, looked up, searched 2,000 times, `minimal`, `maximal`, and removed | 2.9 s | 335 MB |
| 100,000 conflicts of 3 to 20 Ints, each checked against the others and stored | 0.5 s | 30 MB |
| 200,000 keys of 10 to 30 Ints out of 40: stored, searched 4,000 times, `minimal` and `maximal` | 0.6 s | 110 MB |

On those recipes, these are the average times for one question. The scan tests each entry against a `Set` of the query, and then sorts the matches.

| Near search | Allowance of 1 | Allowance of 2 | A scan, for either | The nearest ten, however far | All 300,000 |
|-|-|-|-|-|-|
| Subsets of a pantry of 10 to 20 | 0.7 ms | 3.4 ms | 115 ms | 0.15 ms | 270 ms |
| Supersets of 5 leftovers | 0.8 ms | 4 ms | 80 ms | 1.3 ms | 200 ms |

A rename on those recipes takes 1 ms if 70 keys have the element, 5 ms for 700 keys, 45 ms for 6,500 and 1.3 s for 190,000. Storing them all takes 0.65 s.

bench/main.stet times 200,000 random keys of Ints, beside a scan:

| Keys | `put` | `get` or `remove` | Subsets, against a scan | Supersets, against a scan | `minimal` or `maximal` |
|-|-|-|-|-|-|
| 3 to 10 elements of 1,000 | 1 µs | under 1 µs | 20 times as fast | 90 times | 60 ms |
| 10 to 30 of 40 | 1.5 µs | 1.5 µs | 50 times | 50 times | 65 ms |
| 1 or 2 of 1,000,000 | 3 µs | 1.5 µs | 60 times | 300 times | 45 ms |
