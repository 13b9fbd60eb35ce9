# Reviews

## 2027-01-09, after unwanted labels (e8152e3)
**Tried,** through the Go package and the command:
- 240,000 pages, in runs of six with a history, against a model written from the tickets and NOTES.md.
  They had every type, changing policies, mixed boundaries and values above 2^53. All agreed. The 60,000
  with no unwanted labels got the same answers and histories from the program as it was before the ticket.
- Odd numbers, escapes, blanks and label values that look like labels; bad and repeated keys in a policy.
- A page given twice, cut short, empty, or piped back in; a history that's cut, zeroed or behind a link;
  a full disk under either output, and a run that's killed.
- A million series in several shapes, each twice with a history. Most took 1 to 4 seconds, and the
  slowest, 183 MB with 21 labels under `*`, took 13.

No total was wrong, no unwanted label was written in its family, and nothing panicked.

### Bugs, worst first
Both use the policy `{"allowance": 10, "unwanted": ["pod"]}`.

**1. A summary with no rule starts afresh when a pod is replaced, and its other lines fall.** Give four
pages in turn, with a history. Each has `# TYPE s summary`, `s_count{job="x",pod="a"}` and one
`s_count{job="y",pod=…}`:

| Page | Job x, pod a | Job y | Written for job x |
|-|-|-|-|
| 1 | 100 | pod b, 7 | 100 |
| 2 | 50 (a restart) | pod b, 7 | 150 |
| 3 | 5000 | pod b, 7 | 5100 |
| 4 | 5001 | pod d, 1 | **5001**, with `; started afresh` |

Job x's line should be 5101, and the family shouldn't start afresh. That line has only ever had pod a in
it, so it needs no rule. The owner and README.md give three reasons to start afresh: a new type, a lost
label that may no longer go, or being withheld otherwise. None holds here, and the owner's rule for an
earlier line that can't be combined is to leave it out. Storage reads the fall as a reset, and counts
5,001 observations where there was one.

Listing the label does it too. With nothing unwanted, give `s_count{pod="a"} 5` and `s_count{pod="b"} 7`.
Then list `pod`, and give just `s_count{pod="a"} 6`. The line ends `; started afresh`, though the ticket,
README.md and NOTES.md all say that listing a label is no reason to. NOTES.md does record this restart for
summaries, but as the programmer's choice, and not as a question for the owner.

**2. The explanation says that a family doesn't fit, when it does.**

```text
# TYPE h histogram
h_bucket{pod="a",le="1"} 1
h_bucket{pod="b",le="2"} 1
```

Withholding it is right, and its line should say that it can't lose an unwanted label. The line is
`h (2 series, allowance 10): withheld, because it only fits if series with different buckets or quantiles
are combined`, and it's the same with an allowance of a million. So when a release changes its buckets,
whoever reads that is sent to raise the allowance, which can't help.

### For the owner to decide
All of these were seen. README.md or NOTES.md gives the rule behind each, except the last.
- **A download that's cut short inflates a total for good.** With a history, a 5000 and b 7000 give
  `c 12000`. The same page cut to end in `70` is accepted, and the whole page then gives `c 19000`, with no
  new requests. A cut between lines does the same. Refusing a page with no last newline would catch the first kind.
- **One page without a family forgets its lost labels and what it carried.** An empty page does so for
  every family, as when a failed fetch is piped into the command, which exits with 0. The next page has
  `user` again if it fits, with no mark. Should rule 15 cover this?
- **A policy-wide unwanted label withholds gauges that fit.** With `pod` unwanted and no rule, a gauge is
  written while it has one pod, and withheld while it has two. If `pod` is then only removable, the gauge
  starts afresh and gets it back, though the ticket says that it stays lost.
- **Protecting a label for one family withholds that family,** if the policy lists it as unwanted. This is
  the open question in NOTES.md.
- **A family's own `unwanted` can miss its lines without a word.** An entry for `h` does nothing for
  `h_bucket` if the page has no TYPE line. Nor does one for `c` on an OpenMetrics page, with `# TYPE c counter`
  and `c_total{user="a"} 5`, which is accepted. The label is written.
- **Some counts still fall with a history, unmarked:** the buckets of a histogram with no TYPE line, and a
  counter's line that has a number in `quantile`.
- **A history that's a link to a file that isn't there yet** is replaced by a plain file, and the link's
  target is never written. So it would be lost with a container whose link led to a lasting volume.
- **Unwanted values can stay on disk.** A withheld family keeps its old series in the history for as long as
  it's withheld. And a command that's killed while writing its page leaves a whole copy of the history
  beside it, as `.history-NUMBER`, which no later run removes.

## 2027-01-09, a second look at the same code (8916196)
**Tried,** where the review above didn't look:
- A million series with mixed boundaries, in a million families, as buckets, with hundreds of rare labels,
  and with values from 5e-324 to 1e300. One page was 4.4 GB.
- About 7,500 histograms with mixed boundaries and up to 255 labels, each built so that it can fit, and
  given in two orders. Every sum was right. Any one label among 255, or two among 15, was found, as promised.
- Go as a long-running caller: over a million calls, most of them failing, 300 callers at once under the
  race detector and constant collection, threads that exit, and a small stack. Nothing leaked or crashed,
  and memory stayed near `MemoryLimit` or below it.
- The ends of each number in a policy, timestamps, comments that look like HELP or TYPE, names that look
  like another family's parts, and two commands at once on one history.

No total was wrong, and nothing panicked. The two bugs above are still open.

### Bugs, worst first
**1. One odd series makes a large family take minutes.** The policy is
`{"allowance": 1000, "removable": ["*"], "families": {"s": {"rule": "sum"}}}`. This prints a summary for
500,000 users, with ten labels that never vary, and without its last line, as a download that's cut short is:

```python
fixed = "".join(f'k{j}="x",' for j in range(10))
print("# TYPE s summary")
for i in range(500_000):
    print(f's_sum{{{fixed}user="{i}"}} 1')
    if i < 499_999: print(f's_count{{{fixed}user="{i}"}} 1')
```

| Page | Whole | Without its last line |
|-|-|-|
| As above, 94 MB | 3.7 s | **79 s** |
| The same, with a history | 4.7 s | **87 s** |
| With twenty such labels, 174 MB | 9.1 s | **124 s** |

Withholding it as `bounds_differ` is right, but should take seconds. The owner asked that a million series
take "only a few seconds", and README.md warns of a slow search only for a million label *names*, at 45 s.
This page has eleven names, and gets the same answer in 2.6 s if just `user` is removable, or in 8.4 s with
16 steps. Listing `user` ahead of `*` doesn't help. The call can't be cancelled, so the page's other families wait.

Whole pages do it too, on every scrape while a release is rolled out. With a million series, of which 2% have
one new boundary that only `user` tells apart, a summary with ten labels took 38 s in place of 2.1, and a
histogram with fourteen took 24 s in place of 3.3.

**2. With mixed boundaries, the explanation's count is wrong, and the reason depends on the order of the
lines.** The policy is `{"allowance": 1, "removable": ["user"]}`.

```text
# TYPE h histogram
h_bucket{user="a",le="1"} 1
h_bucket{user="a",le="+Inf"} 1
h_bucket{user="b",le="2"} 1
h_bucket{user="b",le="3"} 1
h_bucket{user="b",le="+Inf"} 1
```

Its line says `the labels that may not be removed still make 2 series`, or `3 series` if b's lines come first.
Neither is true: `le` alone makes 4, and the least allowance that gets it written is 5. Whoever raises the
allowance to the number given finds it still withheld. With allowance 2, the report's reason is `bounds_differ`
as above, and `too_many_series` with b first. The same series should get the same reason, and a true count or
none. Withholding it is right each time.

### For the owner to decide
All of these were seen, and none is in the list above. README.md or NOTES.md gives the rule behind each of
the first eight. "a 5" is a counter's series with `user="a"`, with allowance 1 and `user` removable.
- **A combined line's timestamp can stand still or go back while its value rises.** With a history, a 5 at
  1000 and b 7 at 9000 give `c 12 9000`. Then a 6 at 2000 gives `c 13 9000`, and once b has left, a 8 at 3000
  gives `c 15 3000`. Storage may refuse both, as a repeat and as out of order.
- **Federated counters still fall with a history.** They're untyped, so under `sum`, a 5, b 7 and then a 6 give
  12 and then 6, unmarked. A policy has no way to say that such a family is a counter.
- **One NaN drops all that a line has carried.** a 5, b 7000, then a 6, d NaN, then a 7, d 1 give 7005, NaN
  and 8, unmarked. A summary's count falls likewise if its quantiles go, as from 107 to 100.
- **The command doesn't stop two runs from sharing a history.** If the earlier one is slow to write its page,
  it replaces the later one's history, and both exit with 0. The next page then fell from 113 to 13.
- **A history file that's cut to nothing is accepted,** though the ticket refuses one that's cut short, and the
  command never writes an empty one. `c 12000` became `c{user="a"} 5000`, unmarked. Another service's history
  is accepted too, and its totals are carried in.
- **A combined bucket's spelling follows the order of the page.** If one pod writes `le="1"` and another
  `le="1.0"`, it can change between scrapes, even with a history. Storage that compares text sees a new series.
- **When steps run out, rare labels are kept and common ones go.** With 2,000 users, three codes, 300 labels
  that one series each has, `["user", "*"]` and allowance 1000, `code` goes and 256 of the rare labels stay.
  It's marked, and 400 steps remove just `user`. With mixed boundaries, 8 of the 7,500 histograms were
  withheld as `search_limit` in one order of their lines, and written in the other.
- **Percentiles that aren't spelled as numbers are added.** Under `sum`, `quantile="p99"` with 1 and 2 gives 3.
- **A counter with quantiles is withheld "because its rule is sum"** even when the policy gives it `max`.
- **A collector that uses `go mod vendor` doesn't build,** since the library's C files aren't copied.
