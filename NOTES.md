# Notes

## Rules that must always hold
1. A counter's written total, less what's reported as carried, is the page's total to the last digit.
   Nothing is carried without a history.
2. No family on the reduced page has more series than its allowance, whatever its history holds.
3. A protected label is never removed, and nor is one that the policy doesn't permit, whatever the history
   or the order of removal.
4. Histograms are added together only when their bucket boundaries match, on one page or across pages.
5. Other readings are combined only under a rule that the policy declares. Quantiles are never added
   together, whatever type their family has.
6. No written line has a value for a label that's unwanted in its family. So a family is withheld if it has
   such a label that's also protected, even just for that family, as `le` and `quantile` always are.
7. No family goes missing in silence: one that can't fit is withheld whole, and reported. The reason and any
   count that are given are true, in any order of its lines.
8. If a reduced family lost a label for want of steps, its report says so.
9. No page, however damaged, crashes the collector.
10. With a history, a counter's combined line never falls from one page to the next, unless it started
    afresh, its boundaries changed, or a value was negative or not finite.
11. A family starts afresh only if its type changed, a lost label may no longer go, or it would otherwise
    be withheld.
12. A lost label is never forgotten just because no series has it, though the history grows by its name.
13. A history that's cut short or damaged is refused, and so is a page that comes with a history and doesn't
    end with a newline. A failed call or run changes nothing that's stored, and leaves the old history usable.
14. Every history that was ever stored can still be used.

## Other rules that a user would notice
These are the ones that SPEC.md and README.md don't give.

**Reading**
- A page is in version 0.0.4 of Prometheus's text format. OpenMetrics and quoted metric names aren't read.
- One line that can't be read fails the whole page, with its line number. So does a TYPE line that
  contradicts an earlier line, or that would give two families a series of the same name.
- In a counter, a gauge or an untyped family, a line with a number in `le` is a bucket, so it's
  combined only where the boundaries match. Any other line there with a number in `quantile` is a
  quantile, under a summary's rules. A family that uses either label for some other number may be
  withheld for that.
- `quantile` is an ordinary protected label on any bucket, sum or count, and outside a summary if it
  isn't a number.
- A family is withheld as malformed, even if it fits, when it repeats a series, a boundary or a
  quantile, has a histogram's bucket or a summary's quantile without a number in `le` or `quantile`,
  or is a histogram with a line that isn't a bucket, a sum or a count.
- CR LF, a repeated TYPE line and scattered lines of a family are accepted.
- Without a history, so are a missing last newline and a page of no bytes. A download that's cut inside
  its last value then gives a smaller number, and noticing that is the collector's job.
- With a history, the error for such a page says that it doesn't end with a newline, unless its last line
  is UTF-8 and has a mistake of its own. A page of just a newline is accepted, and has no families.
- A value has to be within the range of a 64-bit float, with at most 1,074 decimal places.
- A label with an empty value is the same as no label, as it is in Prometheus. Other values are
  compared byte for byte, so blanks, case and Unicode spelling all tell them apart.
- A HELP or TYPE line with no samples makes a family of no series, which is written and reported.
- The untyped families of a histogram with no TYPE line each need their own rule, and may lose different labels.
- Values aren't judged: a negative counter, or buckets that don't rise, are passed on and added.
- The command refuses a policy file with a key that it doesn't know, a key that's given twice, or a top-level
  `allowance` that's null.

**Choosing labels**
- A label is removed from the whole family or not at all, and ties under `*` go by name.
- The policy's labels that go just before a family's `*` keep the policy's order, and are all of them if the policy
  has no `*`. A label that the family names keeps the place that the family gives it. Those that the policy names
  after its `*` go last.
- Other labels are chosen as if the page had come without its lost and unwanted ones, and only if it doesn't fit
  without those.
- If different buckets or quantiles would meet, the label that tells them apart stays, and other
  labels are tried. They're never cut down to those that they share.
- With mixed boundaries, a search with steps of its own first asks whether any choice could work. If it shows
  that none could, the reason is `bounds_differ`. Otherwise it has no effect on the answer or its mark, even if
  it came across a choice that works.
- If the search for labels runs out of steps, those that it hasn't settled are all removed. If that would
  combine different boundaries, another search looks for the fewest labels that keep them apart, and
  others then stay if there's room. By default it finds any one among 255 labels, or any two among
  15. The family is withheld if it finds none.
- A family is marked as out of steps even if more steps would have made no difference.

**Withholding**
- A family is withheld, even if it fits, when losing its unwanted labels would combine different boundaries,
  readings that have no rule, or quantiles by adding them.
- A family that's malformed, lacks a rule that it can use, or can't lose its unwanted labels is withheld for
  that, whatever its count is. A counter with quantiles, or a family with quantiles under `sum`, has no rule that
  it can use.
- Otherwise the reason is `too_many_series` whenever the count that goes with it is over the allowance, even with
  mixed boundaries or no steps. Each boundary, quantile, sum and count is counted once for each set of remaining
  labels. So with mixed boundaries, an allowance of that count may still get `bounds_differ`.
- A family is withheld if one of its totals would be too large for a 64-bit float.
- Two reasons have two wordings each. `bounds_differ` says that a family "can't lose its unwanted labels" if
  that alone would combine its boundaries, and otherwise that it "only fits if" they're combined.
  `summed_quantiles` says "it's a counter" of a counter, whatever its rule, and "its rule is sum" of any other.

**Combining**
- Of two spellings of one boundary, the first on the page is written. Series that combine also have to agree on
  whether they have a sum and a count.
- A rule on a counter or a histogram is ignored.
- NaN makes a sum NaN, and `min` and `max` pass over it.
- A combined line has the latest of its timestamps, or none if any of its lines had none.

**Writing**
- Families are written in the order that they first appear, each with its first HELP line and its
  type. Other comments are dropped, and a withheld family leaves nothing on the page.
- A reduced family has its labels sorted by name, with its boundary or quantile last and empty ones left out, and
  its values in plain digits.
- A report names the labels lost on earlier pages, then the other unwanted ones that the family has on
  this page, sorted by name, and then those that were chosen.
- A family's line in the explanation names the first 20 removed labels, and then says how many more
  there are, ahead of any mark. Its report lists them all.

**With a history**
- A line of a reduced counter or histogram, or a summary's sum or count, is what was last written for
  the lines that now go into it, plus its series' growth. A quantile comes from this page alone, even in a counter.
- A series' growth is its value less its last one, or its whole value if it's new or has restarted.
- A counter has restarted if it fell. Buckets, sum and count restart together when a bucket or the count
  falls, and a sum that falls alone is negative growth. In a counter that has buckets, those restart
  together, and a plain line with the same labels restarts by itself.
- A fall from +Inf or to -Inf is a fall, and a change to or from NaN isn't.
- If a series' boundaries, quantiles, sum or count come or go, all its lines restart. Earlier lines that
  couldn't be combined with this page's are left out.
- A line with NaN or an infinity, now or last time, is this page's plain sum.
- A line or a family with no series on this page is forgotten, even if the family's HELP or TYPE line is
  there. Such a family is never marked as started afresh.
- What's carried is reported over all of a counter's lines, buckets included, and over the counts of a
  histogram or a summary. So one with no count reports 0. It can be negative if a value was.
- A family starts afresh if it has no rule that it can use, unless all its lost labels are unwanted, and if a
  line is too large for a float with or without what it carries. No TYPE line is the same type as `untyped`.
- In a summary with no rule, a series has left if it was on the last page and isn't on this one. What a line
  already carries from when there was a rule goes on.
- The command writes the next history beside the file before it writes the page, and renames it last. So
  it writes no page if the folder can't take the history. It follows a link to a file that exists, keeps
  the file's permissions, and refuses anything but a regular file. Only its owner can read a new one.
