package reducer

import (
	"fmt"
	"reflect"
	"strings"
	"sync"
	"testing"
)

func pointer[T any](value T) *T { return &value }

func mustReduce(t *testing.T, page string, policy Policy) *Reduction {
	t.Helper()
	reduction, err := Reduce([]byte(page), policy)
	if err != nil {
		t.Fatal(err)
	}
	return reduction
}

func expectEqual[T any](t *testing.T, got, want T) {
	t.Helper()
	if !reflect.DeepEqual(got, want) {
		t.Errorf("got\n%+v\nwant\n%+v", got, want)
	}
}

// usersPage has one counter, with a series of value 1 for each user.
func usersPage(users int) string {
	var page strings.Builder
	page.WriteString("# TYPE hits counter\n")
	for user := range users {
		fmt.Fprintf(&page, "hits{user=\"%d\"} 1\n", user)
	}
	return page.String()
}

func TestEveryFamilyIsReported(t *testing.T) {
	policy := Policy{Allowance: 2, Families: map[string]FamilyPolicy{"heat": {Allowance: pointer(1)}}}
	reduction := mustReduce(t, usersPage(3)+"# TYPE heat gauge\nheat 20\ntwice 1\ntwice 1\n", policy)

	expectEqual(t, string(reduction.Page), "# TYPE heat gauge\nheat 20\n")
	expectEqual(t, reduction.Families, []FamilyReport{
		{Name: "hits", Type: "counter", Allowance: 2, SeriesBefore: 3, Withheld: TooManySeries},
		{Name: "heat", Type: "gauge", Allowance: 1, SeriesBefore: 1, SeriesAfter: 1},
		{Name: "twice", Type: "untyped", Allowance: 2, SeriesBefore: 2, Withheld: Malformed},
	})
}

func TestRulesAndLabelsReachTheLibrary(t *testing.T) {
	page := "heat{a=\"1\",b=\"1\",job=\"x\"} 2\nheat{a=\"2\",b=\"2\",job=\"x\"} 5\n"
	for rule, want := range map[Rule]string{Sum: "7", Min: "2", Max: "5"} {
		heat := FamilyPolicy{Rule: rule, Removable: []string{"b"}}
		policy := Policy{Allowance: 1, Removable: []string{"a"}, Families: map[string]FamilyPolicy{"heat": heat}}
		reduction := mustReduce(t, page, policy)
		expectEqual(t, string(reduction.Page), "heat{job=\"x\"} "+want+"\n")
		expectEqual(t, reduction.Families[0].Removed, []string{"b", "a"})
	}
}

func TestReasonsForWithholding(t *testing.T) {
	const (
		counter   = "# TYPE m counter\nm{u=\"a\"} 1e308\nm{u=\"b\"} 1e308\n"
		summary   = "# TYPE m summary\nm{u=\"a\",quantile=\"1\"} 1\nm{u=\"b\",quantile=\"1\"} 1\n"
		histogram = "# TYPE m histogram\nm_bucket{u=\"a\",v=\"a\",le=\"1\"} 1\nm_bucket{u=\"b\",le=\"2\"} 1\n"
	)
	for _, test := range []struct {
		page   string
		policy Policy
		want   Reason
	}{
		{counter, Policy{Protected: []string{"u"}}, TooManySeries},
		{counter, Policy{Families: map[string]FamilyPolicy{"m": {Protected: []string{"u"}}}}, TooManySeries},
		{counter, Policy{}, OutOfRange},
		{summary, Policy{}, NoRule},
		{summary, Policy{Families: map[string]FamilyPolicy{"m": {Rule: Sum}}}, SummedQuantiles},
		{histogram, Policy{}, BoundsDiffer},
		{histogram, Policy{MaxSearchSteps: 1}, SearchLimit},
	} {
		test.policy.Allowance, test.policy.Removable = 1, []string{"*"}
		reduction := mustReduce(t, test.page, test.policy)
		expectEqual(t, reduction.Families[0].Withheld, test.want)
		expectEqual(t, len(reduction.Page), 0)
	}
}

func TestAnEmptyPageAndPolicy(t *testing.T) {
	reduction := mustReduce(t, "", Policy{})
	expectEqual(t, len(reduction.Page)+len(reduction.Families), 0)
}

func TestErrors(t *testing.T) {
	for _, test := range []struct {
		page   string
		policy Policy
		want   error
	}{
		{"up 1\n<html>\n", Policy{}, &PageError{2, "expected a metric name"}},
		{"up{a=\"\xff\"} 1\n", Policy{}, &PageError{1, "the text isn't UTF-8"}},
		{"", Policy{Allowance: -1}, &PolicyError{"the allowance -1 is negative"}},
		{"", Policy{Protected: []string{""}}, &PolicyError{`"" isn't a label name`}},
		{"", Policy{Protected: []string{"\xff"}}, &PolicyError{`"\xff" isn't UTF-8`}},
		{"", Policy{Families: map[string]FamilyPolicy{"up": {Rule: "mean"}}},
			&PolicyError{`the rule "mean" for up isn't sum, min or max`}},
	} {
		_, err := Reduce([]byte(test.page), test.policy)
		expectEqual(t, err, test.want)
	}
}

func TestRunningOutOfMemoryEndsOnlyThatCall(t *testing.T) {
	page := usersPage(100_000)
	_, err := Reduce([]byte(page), Policy{MemoryLimit: 1 << 20})
	expectEqual(t, err, ErrOutOfMemory)
	expectEqual(t, string(mustReduce(t, page, Policy{Allowance: 100_000}).Page), page)
}

func TestManyCallsAtOnce(t *testing.T) {
	var callers sync.WaitGroup
	for caller := range 16 {
		callers.Add(1)
		go func() {
			defer callers.Done()
			page := usersPage(1000 + caller)
			for range 20 {
				reduction, err := Reduce([]byte(page), Policy{Allowance: 2000})
				if err != nil || string(reduction.Page) != page {
					t.Errorf("caller %d didn't get its own page back: %v", caller, err)
				}
			}
		}()
	}
	callers.Wait()
}

func TestAMillionSeries(t *testing.T) {
	var page strings.Builder
	page.WriteString("# TYPE hits counter\n")
	for user := range 1_000_000 {
		fmt.Fprintf(&page, "hits{tenant=\"%d\",user=\"%d\"} %d\n", user%2, user, 1<<60+user)
	}

	policy := Policy{Allowance: 1000, Removable: []string{"*"}, Protected: []string{"tenant"}, MemoryLimit: 512 << 20}
	// Each total is 500,000 times 2^60, plus the even or the odd numbers below a million.
	expectEqual(t, string(mustReduce(t, page.String(), policy).Page), `# TYPE hits counter
hits{tenant="0"} 576460752303673487500000
hits{tenant="1"} 576460752303673488000000
`)
}

func TestManyLabelNames(t *testing.T) {
	var page strings.Builder
	page.WriteString("# TYPE hits counter\n")
	for label := range 50_000 {
		fmt.Fprintf(&page, "hits{user_%d=\"x\"} 1\n", label)
	}

	// The search keeps one label at each of its 256 steps, and then removes the rest.
	reduction := mustReduce(t, page.String(), Policy{Allowance: 1000, Removable: []string{"*"}, MemoryLimit: 64 << 20})
	expectEqual(t, reduction.Families[0].SeriesAfter, 257)
	expectEqual(t, strings.Split(string(reduction.Page), "\n")[1], "hits 49744")
}
