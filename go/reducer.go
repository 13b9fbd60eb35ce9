// Package reducer rewrites a page of Prometheus text metrics so that each family fits its allowance
// of series. The work is done by a Stet library, which has to be built into lib/ first.
package reducer

import (
	"errors"
	"fmt"
	"slices"
	"unicode/utf8"
)

// Policy says how many series a family may have, and how it may be reduced.
type Policy struct {
	// Allowance is the most series that a family may have, unless it has an allowance of its own.
	// Every sample line is a series, including each bucket, sum and count.
	Allowance int `json:"allowance"`
	// Removable lists the labels that may be removed, starting with the one that would be missed
	// least. "*" stands for every label that isn't named.
	Removable []string `json:"removable"`
	// Protected lists the labels that are never removed, even if they're also listed as removable.
	Protected []string `json:"protected"`
	// Unwanted lists the labels that are removed even from a family that would fit with them. They
	// needn't be listed as removable. A family that can't lose them is withheld.
	Unwanted []string `json:"unwanted"`
	// Families is keyed by the name on a family's TYPE line.
	Families map[string]FamilyPolicy `json:"families"`
	// MaxSearchSteps limits a search for labels to remove. Each step reads the family up to three
	// times. A family with mixed boundaries may take four searches, and any other takes one. Zero means
	// 256, which is enough to try every choice among seven labels.
	MaxSearchSteps uint32 `json:"max_search_steps"`
	// MemoryLimit is the most bytes that the library may use in one call. Zero means no limit.
	MemoryLimit uint64 `json:"memory_limit"`
}

// FamilyPolicy says what's special about one family. Its lists add to the Policy's, and its
// removable labels go first, except that those that the Policy names ahead of any "*" go just
// before the family's "*".
type FamilyPolicy struct {
	Allowance *int     `json:"allowance"`
	Removable []string `json:"removable"`
	Protected []string `json:"protected"`
	Unwanted  []string `json:"unwanted"`
	Rule      Rule     `json:"rule"`
}

// Rule says how readings other than counters and histograms are combined. With none, they aren't.
type Rule string

const (
	Sum Rule = "sum"
	Min Rule = "min"
	Max Rule = "max"
)

// Reduction is a reduced page, and an account of what was done to it.
type Reduction struct {
	Page []byte
	// Explanation says what was changed and why, for a person to read.
	Explanation string
	// Families reports on every family, in the order that they first appeared.
	Families []FamilyReport
}

// FamilyReport says what became of one family.
type FamilyReport struct {
	Name         string
	Type         string // counter, gauge, histogram, summary or untyped
	Allowance    int
	SeriesBefore int
	SeriesAfter  int
	// Removed lists the labels that were removed. It's empty unless the family was reduced.
	Removed []string
	// RanOutOfSteps says that the family was reduced after a search reached MaxSearchSteps, so more
	// steps might have saved a label.
	RanOutOfSteps bool
	// Carried is how far the family's lines are beyond this page's sums, in exact decimal digits. For a
	// histogram or a summary, that's just its counts. It's empty if that's 0, as it is with no history.
	Carried string
	// StartedAfresh says that the family's history couldn't be used, and has begun again.
	StartedAfresh bool
	// Withheld says why the family was left off the page. It's empty if it wasn't.
	Withheld Reason
}

// Reason is why a family was withheld.
type Reason string

const (
	// TooManySeries means that it doesn't fit even without all the labels that may be removed.
	TooManySeries Reason = "too_many_series"
	// NoRule means that it isn't a counter or a histogram, and has no Rule.
	NoRule Reason = "no_rule"
	// SummedQuantiles means that it has quantiles, and it's a counter or its Rule is Sum.
	SummedQuantiles Reason = "summed_quantiles"
	// BoundsDiffer means that it only fits, or loses its unwanted labels, if series with different
	// buckets or quantiles are combined.
	BoundsDiffer Reason = "bounds_differ"
	// SearchLimit means that no labels to remove were found within MaxSearchSteps.
	SearchLimit Reason = "search_limit"
	// OutOfRange means that a total would be too large for a float64.
	OutOfRange Reason = "out_of_range"
	// Malformed means that its lines don't make sense together, as when a series is repeated.
	Malformed Reason = "malformed"
	// UnwantedButProtected means that it has a label that can be neither written nor removed.
	UnwantedButProtected Reason = "unwanted_but_protected"
)

// PageError is a line that can't be read. Lines are counted from 1.
type PageError struct {
	Line    int
	Message string
}

func (e *PageError) Error() string { return fmt.Sprintf("line %d: %s", e.Line, e.Message) }

// PolicyError is a mistake in a Policy.
type PolicyError struct{ Message string }

func (e *PolicyError) Error() string { return "bad policy: " + e.Message }

// ErrOutOfMemory means that a call needed more than the MemoryLimit, or than the system would give.
var ErrOutOfMemory = errors.New("the reducer ran out of memory")

// ErrBadHistory means that a history is cut short or damaged. To start again, pass an empty one.
var ErrBadHistory = errors.New("the history is cut short or damaged")

// Reduce rewrites a whole page under the policy. A family that can't be made to fit isn't an error:
// it's left out, and reported in the result. The error is a *PageError, a *PolicyError or
// ErrOutOfMemory. Any other is a bug in the library, which ends only that call.
//
// Any number of goroutines may call Reduce at once. It keeps nothing between calls.
func Reduce(page []byte, policy Policy) (*Reduction, error) {
	if err := policy.check(); err != nil {
		return nil, err
	}
	return callReduce(page, policy)
}

// ReduceWithHistory is Reduce for one of a service's pages, which have to come in order. Its combined
// counters keep rising as series come and go, and a label that's been removed stays removed.
//
// Pass an empty history with the first page, and after that the one that the last call returned.
// The history that's passed in is never changed, and it's returned with any error. The error is
// ErrBadHistory or one of Reduce's. A page that's empty or doesn't end with a newline may be a broken
// download, which would spoil the history's totals, so it's a *PageError.
func ReduceWithHistory(page []byte, policy Policy, history []byte) (reduction *Reduction, next []byte, err error) {
	if err := policy.check(); err != nil {
		return nil, history, err
	}
	return callReduceWithHistory(page, policy, history)
}

// check refuses what can't be passed to the library, which checks the rest.
func (p Policy) check() error {
	names := slices.Concat(p.Removable, p.Protected, p.Unwanted)
	for name, family := range p.Families {
		names = append(append(names, name), slices.Concat(family.Removable, family.Protected, family.Unwanted)...)
		if _, known := rules[family.Rule]; !known && family.Rule != "" {
			return &PolicyError{fmt.Sprintf("the rule %q for %s isn't sum, min or max", family.Rule, name)}
		}
	}
	for _, name := range names {
		if !utf8.ValidString(name) {
			return &PolicyError{fmt.Sprintf("%q isn't UTF-8", name)}
		}
	}
	return nil
}
