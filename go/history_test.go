package reducer

import (
	"bytes"
	"fmt"
	"math/rand/v2"
	"strings"
	"sync"
	"testing"
)

var withoutUser = Policy{Allowance: 1, Removable: []string{"user"}}

const (
	firstPage  = "# TYPE c counter\nc{user=\"a\"} 5\nc{user=\"b\"} 7.5\n"
	secondPage = "# TYPE c counter\nc{user=\"a\"} 6\nc{user=\"d\"} 1\n"
)

func mustScrape(t *testing.T, page string, policy Policy, history []byte) (*Reduction, []byte) {
	t.Helper()
	reduction, next, err := ReduceWithHistory([]byte(page), policy, history)
	if err != nil {
		t.Fatal(err)
	}
	return reduction, next
}

func TestAHistoryReachesTheLibraryAndItsReports(t *testing.T) {
	first, history := mustScrape(t, firstPage, withoutUser, nil)
	expectEqual(t, first, mustReduce(t, firstPage, withoutUser))

	second, history := mustScrape(t, secondPage, withoutUser, history)
	expectEqual(t, string(second.Page), "# TYPE c counter\nc 14.5\n")
	expectEqual(t, second.Families, []FamilyReport{
		{Name: "c", Type: "counter", Allowance: 1, SeriesBefore: 2, SeriesAfter: 1, Removed: []string{"user"}, Carried: "7.5"},
	})

	third, _ := mustScrape(t, secondPage, Policy{Allowance: 2}, history)
	expectEqual(t, third.Families, []FamilyReport{
		{Name: "c", Type: "counter", Allowance: 2, SeriesBefore: 2, SeriesAfter: 2, StartedAfresh: true},
	})
}

func TestAFailedCallGivesBackTheOldHistory(t *testing.T) {
	_, history := mustScrape(t, firstPage, withoutUser, nil)
	for _, test := range []struct {
		page    string
		policy  Policy
		history []byte
		want    error
	}{
		{secondPage, withoutUser, history[:len(history)-1], ErrBadHistory},
		{"<html>", withoutUser, history, &PageError{1, "expected a metric name"}},
		{secondPage, Policy{Allowance: -1}, history, &PolicyError{"the allowance -1 is negative"}},
		{secondPage, Policy{Protected: []string{"\xff"}}, history, &PolicyError{`"\xff" isn't UTF-8`}},
	} {
		before := bytes.Clone(test.history)
		_, next, err := ReduceWithHistory([]byte(test.page), test.policy, test.history)
		expectEqual(t, err, test.want)
		expectEqual(t, next, before)
		expectEqual(t, test.history, before)
	}
}

func TestMemoryMayRunOutAtAnyPointWithAHistory(t *testing.T) {
	policy := withoutUser
	_, history := mustScrape(t, usersPage(2000), policy, nil)
	page := usersPage(1500)
	want, wantHistory := mustScrape(t, page, policy, history)
	for policy.MemoryLimit = 1; policy.MemoryLimit < 64<<20; policy.MemoryLimit += 1 + policy.MemoryLimit/50 {
		reduction, next, err := ReduceWithHistory([]byte(page), policy, history)
		if err == nil {
			expectEqual(t, reduction, want)
			expectEqual(t, next, wantHistory)
			return
		}
		expectEqual(t, err, ErrOutOfMemory)
		history = next
	}
	t.Error("no limit was enough")
}

// Each caller has a service whose users come and go, so that its family is often near its allowance.
func TestServicesScrapedAtOnceEachGetTheirTrueCount(t *testing.T) {
	policy := Policy{Allowance: 10, Removable: []string{"user"}}
	_, shared := mustScrape(t, usersPage(11), policy, nil)

	var callers sync.WaitGroup
	for caller := range uint64(16) {
		callers.Add(1)
		go func() {
			defer callers.Done()
			random := rand.New(rand.NewPCG(caller, 1))
			history, requests, counts := shared, 11, map[int]int{}
			for scrape := range 240 {
				page := "# TYPE hits counter\nhits 0\n"
				for user := 100; user < 120; user++ {
					if random.IntN(2) == 0 {
						delete(counts, user)
						continue
					}
					served := random.IntN(50)
					requests += served
					counts[user] += served
					page += fmt.Sprintf("hits{user=\"%d\"} %d\n", user, counts[user])
				}

				reduction, next, err := ReduceWithHistory([]byte(page), policy, history)
				if err != nil || string(reduction.Page) != fmt.Sprintf("# TYPE hits counter\nhits %d\n", requests) {
					t.Errorf("caller %d lost count at scrape %d: %v", caller, scrape, err)
					return
				}
				history = next
			}
		}()
	}
	callers.Wait()
}

func TestAMillionSeriesWithAHistory(t *testing.T) {
	policy := withoutUser
	policy.MemoryLimit = 1 << 30
	page := usersPage(1_000_000)
	_, history := mustScrape(t, page, policy, nil)

	// A tenth of the users leave, and as many others come.
	reduction, history := mustScrape(t, strings.ReplaceAll(page, `0"}`, `x"}`), policy, history)
	expectEqual(t, string(reduction.Page), "# TYPE hits counter\nhits 1100000\n")

	reduction, history = mustScrape(t, usersPage(1), policy, history)
	expectEqual(t, reduction.Families[0].Carried, "1100000")
	if len(history) > 300 {
		t.Errorf("the history of one series has %d bytes", len(history))
	}
}

// Users keep coming, so the family would outgrow its allowance partway through.
func TestStorageCountsEachRequestOnceIfTheLabelIsUnwanted(t *testing.T) {
	policy := Policy{Allowance: 10, Unwanted: []string{"user"}}
	var history []byte
	requests, counts := 0, make([]int, 24)
	for scrape := range 240 {
		page := "# TYPE hits counter\n"
		for user := range 1 + scrape/10 {
			requests += user + 1
			counts[user] += user + 1
			page += fmt.Sprintf("hits{user=\"%d\"} %d\n", user, counts[user])
		}

		var reduction *Reduction
		reduction, history = mustScrape(t, page, policy, history)
		expectEqual(t, string(reduction.Page), fmt.Sprintf("# TYPE hits counter\nhits %d\n", requests))
	}
}
