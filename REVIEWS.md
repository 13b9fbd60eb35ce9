# Reviews

## 2027-01-09, after unwanted labels (e8152e3)
**Tried,** through the Go package and the command:
- 240,000 pages, in runs of six with a history, against a model written from the tickets and NOTES.md.
  They had every type, changing policies, mixed boundaries and values above 2^53. All agreed. The 60,000
  with no unwanted labels got the same answers and histories from the program as it was before the ticket.
- Odd numbers, escapes, blanks and label values that look like labels; bad and repeated keys in a policy.
- A page given twice, cut short, empty, or piped back in; a history that's cut, zeroed or behind a link;
  a full disk under either output, and a run that's killed.
- A million series in several shapes, each twice with a history. Most took 1 to 4 seconds, and the
  slowest, 183 MB with 21 labels under `*`, took 13.

No total was wrong, no unwanted label was written in its family, and nothing panicked.

### Bugs, worst first
Both use the policy `{"allowance": 10, "unwanted": ["pod"]}`.

**1. A summary with no rule starts afresh when a pod is replaced, and its other lines fall.** Give four
pages in turn, with a history. Each has `# TYPE s summary`, `s_count{job="x",pod="a"}` and one
`s_count{job="y",pod=…}`:

| Page | Job x, pod a | Job y | Written for job x |
|-|-|-|-|
| 1 | 100 | pod b, 7 | 100 |
| 2 | 50 (a restart) | pod b, 7 | 150 |
| 3 | 5000 | pod b, 7 | 5100 |
| 4 | 5001 | pod d, 1 | **5001**, with `; started afresh` |

Job x's line should be 5101, and the family shouldn't start afresh. That line has only ever had pod a in
it, so it needs no rule. The owner and README.md give three reasons to start afresh: a new type, a lost
label that may no longer go, or being withheld otherwise. None holds here, and the owner's rule for an
earlier line that can't be combined is to leave it out. Storage reads the fall as a reset, and counts
5,001 observations where there was one.

Listing the label does it too. With nothing unwanted, give `s_count{pod="a"} 5` and `s_count{pod="b"} 7`.
Then list `pod`, and give just `s_count{pod="a"} 6`. The line ends `; started afresh`, though the ticket,
README.md and NOTES.md all say that listing a label is no reason to. NOTES.md does record this restart for
summaries, but as the programmer's choice, and not as a question for the owner.

**2. The explanation says that a family doesn't fit, when it does.**

```text
# TYPE h histogram
h_bucket{pod="a",le="1"} 1
h_bucket{pod="b",le="2"} 1
```

Withholding it is right, and its line should say that it can't lose an unwanted label. The line is
`h (2 series, allowance 10): withheld, because it only fits if series with different buckets or quantiles
are combined`, and it's the same with an allowance of a million. So when a release changes its buckets,
whoever reads that is sent to raise the allowance, which can't help.

### For the owner to decide
All of these were seen. README.md or NOTES.md gives the rule behind each, except the last.
- **A download that's cut short inflates a total for good.** With a history, a 5000 and b 7000 give
  `c 12000`. The same page cut to end in `70` is accepted, and the whole page then gives `c 19000`, with no
  new requests. A cut between lines does the same. Refusing a page with no last newline would catch the first kind.
- **One page without a family forgets its lost labels and what it carried.** An empty page does so for
  every family, as when a failed fetch is piped into the command, which exits with 0. The next page has
  `user` again if it fits, with no mark. Should rule 15 cover this?
- **A policy-wide unwanted label withholds gauges that fit.** With `pod` unwanted and no rule, a gauge is
  written while it has one pod, and withheld while it has two. If `pod` is then only removable, the gauge
  starts afresh and gets it back, though the ticket says that it stays lost.
- **Protecting a label for one family withholds that family,** if the policy lists it as unwanted. This is
  the open question in NOTES.md.
- **A family's own `unwanted` can miss its lines without a word.** An entry for `h` does nothing for
  `h_bucket` if the page has no TYPE line. Nor does one for `c` on an OpenMetrics page, with `# TYPE c counter`
  and `c_total{user="a"} 5`, which is accepted. The label is written.
- **Some counts still fall with a history, unmarked:** the buckets of a histogram with no TYPE line, and a
  counter's line that has a number in `quantile`.
- **A history that's a link to a file that isn't there yet** is replaced by a plain file, and the link's
  target is never written. So it would be lost with a container whose link led to a lasting volume.
- **Unwanted values can stay on disk.** A withheld family keeps its old series in the history for as long as
  it's withheld. And a command that's killed while writing its page leaves a whole copy of the history
  beside it, as `.history-NUMBER`, which no later run removes.
