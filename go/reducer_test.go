package reducer

import (
	"fmt"
	"math/big"
	"math/rand/v2"
	"reflect"
	"strings"
	"sync"
	"testing"
)

func pointer[T any](value T) *T { return &value }

func mustReduce(t *testing.T, page string, policy Policy) *Reduction {
	t.Helper()
	reduction, err := Reduce([]byte(page), policy)
	if err != nil {
		t.Fatal(err)
	}
	return reduction
}

func expectEqual[T any](t *testing.T, got, want T) {
	t.Helper()
	if !reflect.DeepEqual(got, want) {
		t.Errorf("got\n%+v\nwant\n%+v", got, want)
	}
}

// usersPage has one counter, with a series of value 1 for each user.
func usersPage(users int) string {
	var page strings.Builder
	page.WriteString("# TYPE hits counter\n")
	for user := range users {
		fmt.Fprintf(&page, "hits{user=\"%d\"} 1\n", user)
	}
	return page.String()
}

func TestEveryFamilyIsReported(t *testing.T) {
	policy := Policy{Allowance: 2, Families: map[string]FamilyPolicy{"heat": {Allowance: pointer(1)}}}
	reduction := mustReduce(t, usersPage(3)+"# TYPE heat gauge\nheat 20\ntwice 1\ntwice 1\n", policy)

	expectEqual(t, string(reduction.Page), "# TYPE heat gauge\nheat 20\n")
	expectEqual(t, reduction.Families, []FamilyReport{
		{Name: "hits", Type: "counter", Allowance: 2, SeriesBefore: 3, Withheld: TooManySeries},
		{Name: "heat", Type: "gauge", Allowance: 1, SeriesBefore: 1, SeriesAfter: 1},
		{Name: "twice", Type: "untyped", Allowance: 2, SeriesBefore: 2, Withheld: Malformed},
	})
}

func TestEveryTypeIsNamed(t *testing.T) {
	for _, name := range []string{"counter", "gauge", "histogram", "summary", "untyped"} {
		expectEqual(t, mustReduce(t, "# TYPE m "+name, Policy{}).Families[0].Type, name)
	}
}

// The reading of numbers and the writing of fractions aren't proved, so Go's own arithmetic checks them.
func TestTotalsAgreeWithExactFractions(t *testing.T) {
	random := rand.New(rand.NewPCG(1, 2))
	digits := func(most int) string {
		text := make([]byte, 1+random.IntN(most))
		for i := range text {
			text[i] = "0000123456789"[random.IntN(13)]
		}
		return string(text)
	}

	var page strings.Builder
	page.WriteString("# TYPE m counter\n")
	totals := make([]big.Rat, 5000)
	for tenant := range totals {
		for user := range 3 {
			value := []string{"", "", "+", "-"}[random.IntN(4)] + digits(40)
			if random.IntN(2) == 0 {
				value += "." + digits(40)
			}
			if random.IntN(3) == 0 {
				value += fmt.Sprintf("%c%+03d", "eE"[random.IntN(2)], random.IntN(500)-250)
			}
			exact, _ := new(big.Rat).SetString(value)
			totals[tenant].Add(&totals[tenant], exact)
			fmt.Fprintf(&page, "m{tenant=\"%d\",user=\"%d\"} %s\n", tenant, user, value)
		}
	}

	reduction := mustReduce(t, page.String(), Policy{Allowance: len(totals), Removable: []string{"user"}})
	lines := strings.Split(string(reduction.Page), "\n")
	expectEqual(t, len(lines), len(totals)+2)
	for tenant := range totals {
		places, _ := totals[tenant].FloatPrec()
		expectEqual(t, lines[1+tenant], fmt.Sprintf("m{tenant=\"%d\"} %s", tenant, totals[tenant].FloatString(places)))
	}
}

func TestRulesAndLabelsReachTheLibrary(t *testing.T) {
	page := "heat{a=\"1\",b=\"1\",job=\"x\"} 2\nheat{a=\"2\",b=\"2\",job=\"x\"} 5\n"
	for rule, want := range map[Rule]string{Sum: "7", Min: "2", Max: "5"} {
		heat := FamilyPolicy{Rule: rule, Removable: []string{"b"}}
		policy := Policy{Allowance: 1, Removable: []string{"a"}, Families: map[string]FamilyPolicy{"heat": heat}}
		reduction := mustReduce(t, page, policy)
		expectEqual(t, string(reduction.Page), "heat{job=\"x\"} "+want+"\n")
		expectEqual(t, reduction.Families[0].Removed, []string{"b", "a"})
		expectEqual(t, reduction.Families[0].RanOutOfSteps, false)
	}
}

func TestReasonsForWithholding(t *testing.T) {
	const (
		counter   = "# TYPE m counter\nm{u=\"a\"} 1e308\nm{u=\"b\"} 1e308\n"
		summary   = "# TYPE m summary\nm{u=\"a\",quantile=\"1\"} 1\nm{u=\"b\",quantile=\"1\"} 1\n"
		histogram = "# TYPE m histogram\nm_bucket{u=\"a\",v=\"a\",le=\"1\"} 1\nm_bucket{u=\"b\",le=\"2\"} 1\n"
		thirdUser = "m_bucket{u=\"c\",le=\"2\"} 1\nm_bucket{u=\"c\",le=\"1\"} 1\n"
	)
	roomForTwo := map[string]FamilyPolicy{"m": {Allowance: pointer(2)}}
	for _, test := range []struct {
		page   string
		policy Policy
		want   Reason
	}{
		{counter, Policy{Protected: []string{"u"}}, TooManySeries},
		{counter, Policy{Families: map[string]FamilyPolicy{"m": {Protected: []string{"u"}}}}, TooManySeries},
		{counter, Policy{}, OutOfRange},
		{counter, Policy{Protected: []string{"u"}, Unwanted: []string{"u"}}, UnwantedButProtected},
		{summary, Policy{}, NoRule},
		{summary, Policy{Families: map[string]FamilyPolicy{"m": {Rule: Sum}}}, SummedQuantiles},
		{histogram, Policy{}, TooManySeries},
		{histogram, Policy{Unwanted: []string{"u", "v"}}, BoundsDiffer},
		{histogram + thirdUser, Policy{Families: roomForTwo}, BoundsDiffer},
		{histogram + thirdUser, Policy{Families: roomForTwo, MaxSearchSteps: 1}, SearchLimit},
	} {
		test.policy.Allowance, test.policy.Removable = 1, []string{"*"}
		reduction := mustReduce(t, test.page, test.policy)
		expectEqual(t, reduction.Families[0].Withheld, test.want)
		expectEqual(t, len(reduction.Page), 0)
	}
}

func TestAnEmptyPageAndPolicy(t *testing.T) {
	reduction := mustReduce(t, "", Policy{})
	expectEqual(t, len(reduction.Page)+len(reduction.Families), 0)
}

func TestErrors(t *testing.T) {
	for _, test := range []struct {
		page   string
		policy Policy
		want   error
	}{
		{"up 1\n<html>\n", Policy{}, &PageError{2, "expected a metric name"}},
		{"up{a=\"\xff\"} 1\n", Policy{}, &PageError{1, "the text isn't UTF-8"}},
		{"", Policy{Allowance: -1}, &PolicyError{"the allowance -1 is negative"}},
		{"", Policy{Protected: []string{""}}, &PolicyError{`"" isn't a label name`}},
		{"", Policy{Protected: []string{"\xff"}}, &PolicyError{`"\xff" isn't UTF-8`}},
		{"", Policy{Unwanted: []string{"\xff"}}, &PolicyError{`"\xff" isn't UTF-8`}},
		{"", Policy{Families: map[string]FamilyPolicy{"up": {Unwanted: []string{"\xff"}}}},
			&PolicyError{`"\xff" isn't UTF-8`}},
		{"", Policy{Families: map[string]FamilyPolicy{"up": {Rule: "mean"}}},
			&PolicyError{`the rule "mean" for up isn't sum, min or max`}},
	} {
		_, err := Reduce([]byte(test.page), test.policy)
		expectEqual(t, err, test.want)
	}
}

func TestRunningOutOfMemoryEndsOnlyThatCall(t *testing.T) {
	page := usersPage(100_000)
	_, err := Reduce([]byte(page), Policy{MemoryLimit: 1 << 20})
	expectEqual(t, err, ErrOutOfMemory)
	expectEqual(t, string(mustReduce(t, page, Policy{Allowance: 100_000}).Page), page)
}

func TestMemoryMayRunOutAtAnyPoint(t *testing.T) {
	page := usersPage(2000) + "twice 1\ntwice 1\n"
	policy := Policy{Allowance: 1, Families: map[string]FamilyPolicy{"hits": {Removable: []string{"*"}}}}
	want := mustReduce(t, page, policy)
	for policy.MemoryLimit = 1; policy.MemoryLimit < 64<<20; policy.MemoryLimit += 1 + policy.MemoryLimit/50 {
		reduction, err := Reduce([]byte(page), policy)
		if err == nil {
			expectEqual(t, reduction, want)
			return
		}
		expectEqual(t, err, ErrOutOfMemory)
	}
	t.Error("no limit was enough")
}

func TestCallsAtOnceKeepTheirOwnPagesTotalsAndErrors(t *testing.T) {
	var callers sync.WaitGroup
	for caller := range 16 {
		callers.Add(1)
		go func() {
			defer callers.Done()
			users := 1000 + caller
			page := usersPage(users)
			for range 20 {
				_, err := Reduce([]byte(page), Policy{MemoryLimit: 1 << 16})
				expectEqual(t, err, ErrOutOfMemory)
				_, err = Reduce([]byte(page+"<html>"), Policy{})
				expectEqual[error](t, err, &PageError{users + 2, "expected a metric name"})

				reduction, err := Reduce([]byte(page), Policy{Allowance: 1, Removable: []string{"user"}})
				if err != nil || string(reduction.Page) != fmt.Sprintf("# TYPE hits counter\nhits %d\n", users) {
					t.Errorf("caller %d didn't get its own total: %v", caller, err)
				}
				reduction, err = Reduce([]byte(page), Policy{Allowance: 2000})
				if err != nil || string(reduction.Page) != page {
					t.Errorf("caller %d didn't get its own page back: %v", caller, err)
				}
			}
		}()
	}
	callers.Wait()
}

func TestAMillionSeries(t *testing.T) {
	var page strings.Builder
	page.WriteString("# TYPE hits counter\n")
	for user := range 1_000_000 {
		fmt.Fprintf(&page, "hits{tenant=\"%d\",user=\"%d\"} %d\n", user%2, user, 1<<60+user)
	}

	policy := Policy{Allowance: 1000, Removable: []string{"*"}, Protected: []string{"tenant"}, MemoryLimit: 512 << 20}
	// Each total is 500,000 times 2^60, plus the even or the odd numbers below a million.
	expectEqual(t, string(mustReduce(t, page.String(), policy).Page), `# TYPE hits counter
hits{tenant="0"} 576460752303673487500000
hits{tenant="1"} 576460752303673488000000
`)
}

func TestAMillionSeriesThatFitLoseAnUnwantedLabel(t *testing.T) {
	policy := Policy{Allowance: 1_000_000, Unwanted: []string{"user"}, MemoryLimit: 512 << 20}
	expectEqual(t, string(mustReduce(t, usersPage(1_000_000), policy).Page), "# TYPE hits counter\nhits 1000000\n")
}

func TestManyLabelNames(t *testing.T) {
	var page strings.Builder
	page.WriteString("# TYPE hits counter\n")
	for label := range 50_000 {
		fmt.Fprintf(&page, "hits{user_%d=\"x\"} 1\n", label)
	}

	// The search keeps one label at each of its 256 steps, and then removes the rest.
	reduction := mustReduce(t, page.String(), Policy{Allowance: 1000, Removable: []string{"*"}, MemoryLimit: 64 << 20})
	expectEqual(t, reduction.Families[0].SeriesAfter, 257)
	expectEqual(t, reduction.Families[0].RanOutOfSteps, true)
	expectEqual(t, strings.Split(string(reduction.Page), "\n")[1], "hits 49744")
	expectEqual(t, len(reduction.Families[0].Removed), 49744)
	if len(reduction.Explanation) > 1000 {
		t.Errorf("the explanation has %d bytes", len(reduction.Explanation))
	}
}

// Each of these pages is huge in one way, as a search for recursion or a runaway allocation.
func TestLopsidedPages(t *testing.T) {
	const header = "# TYPE m counter\n"
	zeros := strings.Repeat("0", 1_000_000)
	var labels strings.Builder
	for label := range 20_000 {
		fmt.Fprintf(&labels, "l%d=\"x\",", label)
	}

	policy := Policy{Allowance: 1, Removable: []string{"*"}, MemoryLimit: 64 << 20}
	for _, line := range []string{
		"m{" + labels.String() + "} 1",
		`m{u="` + strings.Repeat(`\\`, 1_000_000) + `"} 1`,
		"m{u=\"\x00\"} 1" + strings.Repeat("\n", 1_000_000),
		`m{u="a"} ` + zeros + "1." + zeros,
		`m{u="a"} 0.` + zeros + "1e1000001",
		`m{u="a"} 1` + zeros + "e-1000000",
		`m{u="a"} 1e` + zeros,
	} {
		expectEqual(t, string(mustReduce(t, header+line+"\nm 2\n", policy).Page), header+"m 3\n")
	}

	for _, value := range []string{"1" + zeros, "0." + zeros + "1", "1e999999999", "1e-999999999"} {
		_, err := Reduce([]byte("m "+value), policy)
		expectEqual[error](t, err, &PageError{1, "expected a number within the range of a 64-bit float"})
	}
}
