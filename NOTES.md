# Notes

## Open questions about the spec
- **Which text format?** Taken to be Prometheus's text format, version 0.0.4. OpenMetrics and quoted
  metric names aren't read.
- **What does an allowance count?** Sample lines, since storage keeps a series for each. A histogram
  with ten buckets, a sum and a count uses twelve.
- **Is a label permitted unless it's protected, or only if it's listed?** Only if it's listed. A team
  that wants the other reading lists `*`, which stands for every other label.
- **Which label goes first?** The one that the policy lists first, and only if that's needed.
- **What if histograms with different buckets would meet?** The label that tells them apart stays,
  and other labels are tried. They're never cut down to the buckets that they share.

## Rules that must always hold
1. A counter's total is the same after reduction, to the last digit.
2. No family on the reduced page has more series than its allowance.
3. A protected label is never removed, and nor is one that the policy doesn't permit.
4. Histograms are added together only when their bucket boundaries match.
5. Other readings are combined only under a rule that the policy declares.
6. No family goes missing in silence: one that can't fit is withheld whole, and reported.
7. No page, however damaged, crashes the collector.
