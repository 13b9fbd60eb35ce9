package reducer

import (
	"fmt"
	"strings"
	"syscall"
	"testing"
	"time"
)

var withoutAny = Policy{Allowance: 1000, Removable: []string{"*"}, Families: map[string]FamilyPolicy{"s": {Rule: Sum}}}

// timed gives processor time, which other work on the machine changes less than the clock's.
func timed(t *testing.T, page string) (FamilyReport, time.Duration) {
	used := func() time.Duration {
		var usage syscall.Rusage
		if err := syscall.Getrusage(syscall.RUSAGE_SELF, &usage); err != nil {
			t.Fatal(err)
		}
		return time.Duration(usage.Utime.Nano() + usage.Stime.Nano())
	}
	start := used()
	report := mustReduce(t, page, withoutAny).Families[0]
	return report, used() - start
}

func expectWithheldQuickly(t *testing.T, matching, mixed string, seriesAfter int, removed ...string) {
	t.Helper()
	reduced, usual := timed(t, matching)
	expectEqual(t, reduced.SeriesAfter, seriesAfter)
	expectEqual(t, reduced.Removed, removed)

	withheld, taken := timed(t, mixed)
	expectEqual(t, withheld.Withheld, BoundsDiffer)
	if taken > 2*usual {
		t.Errorf("it took %v, and %v with matching boundaries", taken, usual)
	}
}

// summaryPage has a sum and a count for each of 500,000 users, with the labels k0 to k9.
func summaryPage(value func(user, label int) string) string {
	var page strings.Builder
	page.WriteString("# TYPE s summary\n")
	for user := range 500_000 {
		labels := fmt.Sprintf(`user="%d"`, user)
		for label := range 10 {
			labels += fmt.Sprintf(`,k%d="%s"`, label, value(user, label))
		}
		fmt.Fprintf(&page, "s_sum{%s} 1\ns_count{%s} 1\n", labels, labels)
	}
	return page.String()
}

func withoutLastLine(page string) string { return page[:strings.LastIndex(page, "s_count")] }

func TestOneOddSeriesAmongLabelsThatNeverVary(t *testing.T) {
	page := summaryPage(func(_, _ int) string { return "x" })
	expectWithheldQuickly(t, page, withoutLastLine(page), 2, "user")
}

func TestOneOddSeriesAmongLabelsThatVary(t *testing.T) {
	page := summaryPage(func(user, label int) string { return fmt.Sprint(user >> label & 1) })
	expectWithheldQuickly(t, page, withoutLastLine(page), 512, "user", "k0", "k1")
}

func TestANewBoundaryThatIsBeingRolledOut(t *testing.T) {
	var constant string
	for label := range 13 {
		constant += fmt.Sprintf(`,k%d="x"`, label)
	}
	histogramPage := func(newBound string) string {
		var page strings.Builder
		page.WriteString("# TYPE h histogram\n")
		for user := range 100_000 {
			labels := fmt.Sprintf(`user="%d"%s`, user, constant)
			bounds := []string{"1", "2", "3", "4", "5", "6", "7", "+Inf"}
			if user%50 == 49 {
				bounds[6] = newBound
			}
			for _, bound := range bounds {
				fmt.Fprintf(&page, "h_bucket{%s,le=\"%s\"} 1\n", labels, bound)
			}
			fmt.Fprintf(&page, "h_sum{%s} 1\nh_count{%s} 1\n", labels, labels)
		}
		return page.String()
	}
	expectWithheldQuickly(t, histogramPage("7"), histogramPage("8"), 10, "user")
}

// The odd line is compared with the others, and mustn't be read again for each of them.
func TestOneOddSeriesWithVeryManyLabels(t *testing.T) {
	timeWith := func(labels int) time.Duration {
		var page strings.Builder
		page.WriteString("# TYPE s summary\n")
		for user := range 100_000 {
			fmt.Fprintf(&page, "s_count{user=\"%d\"} 1\n", user)
		}
		page.WriteString("s_sum{")
		for label := range labels {
			fmt.Fprintf(&page, `k%d="x",`, label)
		}
		report, taken := timed(t, page.String()+"} 1\n")
		expectEqual(t, report.SeriesAfter, 2)
		return taken
	}

	// Either has enough labels to use up the search's steps.
	if usual, taken := timeWith(300), timeWith(20_000); taken > 3*usual {
		t.Errorf("it took %v, and %v with fewer labels", taken, usual)
	}
}
