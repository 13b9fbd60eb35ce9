package reducer

// This file converts between Go's values and those of the library's C interface.

// #cgo CFLAGS: -I${SRCDIR}/lib
// #cgo LDFLAGS: ${SRCDIR}/lib/libreducer.a
// #include <stdlib.h>
// #include <reducer.h>
import "C"

import (
	"cmp"
	_ "embed"
	"errors"
	"maps"
	"runtime"
	"slices"
	"strings"
	"unsafe"
)

// Embedding the archive makes Go's build cache notice when it changes. The linker drops this copy.
//
//go:embed lib/libreducer.a
var _ string

var rules = map[Rule]C.reducer_Rule{
	Sum: C.reducer_Rule_sum,
	Min: C.reducer_Rule_min,
	Max: C.reducer_Rule_max,
}

var typeNames = map[C.reducer_Kind]string{
	C.reducer_Kind_counter:   "counter",
	C.reducer_Kind_gauge:     "gauge",
	C.reducer_Kind_histogram: "histogram",
	C.reducer_Kind_summary:   "summary",
	C.reducer_Kind_untyped:   "untyped",
}

var reasons = map[C.uint8_t]Reason{
	C.reducer_Reason_too_many_series:        TooManySeries,
	C.reducer_Reason_no_rule:                NoRule,
	C.reducer_Reason_summed_quantiles:       SummedQuantiles,
	C.reducer_Reason_bounds_differ:          BoundsDiffer,
	C.reducer_Reason_search_limit:           SearchLimit,
	C.reducer_Reason_out_of_range:           OutOfRange,
	C.reducer_Reason_malformed:              Malformed,
	C.reducer_Reason_unwanted_but_protected: UnwantedButProtected,
}

func callReduce(page []byte, policy Policy) (reduction *Reduction, err error) {
	err = withHeap(policy, func(heap *C.reducer_Heap, loan *loan, limits *C.reducer_Policy) error {
		var result C.reducer_ReductionOrProblem
		if err := stopped(C.reducer_try_reduce(heap, loan.bytes(page), limits, &result)); err != nil {
			return err
		}
		if result.kind == C.reducer_ReductionOrProblem_failed {
			return goError((*C.reducer_Problem)(unsafe.Pointer(&result.anon0)))
		}
		reduction = goReduction((*C.reducer_Reduction)(unsafe.Pointer(&result.anon0)))
		return nil
	})
	return reduction, err
}

func callReduceWithHistory(page []byte, policy Policy, history []byte) (reduction *Reduction, next []byte, err error) {
	next = history
	err = withHeap(policy, func(heap *C.reducer_Heap, loan *loan, limits *C.reducer_Policy) error {
		var result C.reducer_ScrapeOrProblem
		status := C.reducer_try_reduce_with_history(heap, loan.bytes(page), limits, loan.bytes(history), &result)
		if err := stopped(status); err != nil {
			return err
		}
		if result.kind == C.reducer_ScrapeOrProblem_failed {
			return goError((*C.reducer_Problem)(unsafe.Pointer(&result.anon0)))
		}
		scrape := (*C.reducer_Scrape)(unsafe.Pointer(&result.anon0))
		reduction = goReduction(&scrape.reduction)
		next = slices.Clone(unsafe.Slice((*byte)(scrape.history.data), scrape.history.size))
		return nil
	})
	return reduction, next, err
}

// withHeap sets up one call of the library. What it gives to call is valid only until that returns.
func withHeap(policy Policy, call func(*C.reducer_Heap, *loan, *C.reducer_Policy) error) error {
	// The reason that a call stopped is kept by its thread.
	runtime.LockOSThread()
	defer runtime.UnlockOSThread()

	// Freeing the heap frees all that the library made during this call.
	heap := (*C.reducer_Heap)(C.calloc(1, C.sizeof_reducer_Heap))
	if heap == nil {
		return ErrOutOfMemory
	}
	defer C.free(unsafe.Pointer(heap))
	defer C.reducer_free_heap(heap)
	heap.limit = C.size_t(policy.MemoryLimit)

	var loan loan
	defer loan.Unpin()
	limits := C.reducer_Policy{
		allowance:        C.int64_t(policy.Allowance),
		removable:        loan.texts(policy.Removable),
		protected_:       loan.texts(policy.Protected),
		unwanted:         loan.texts(policy.Unwanted),
		max_search_steps: C.uint32_t(cmp.Or(policy.MaxSearchSteps, C.reducer_default_max_search_steps)),
	}
	families := loan.families(policy.Families)
	if err := stopped(C.reducer_try_MapTextFamilyPolicy_of(heap, families, &limits.families)); err != nil {
		return err
	}
	return call(heap, &loan, &limits)
}

// stopped says why a call didn't return, and is nil if it did.
func stopped(status C.reducer_TryStatus) error {
	switch status {
	case C.reducer_RETURNED:
		return nil
	case C.reducer_OUT_OF_MEMORY:
		return ErrOutOfMemory
	}
	return errors.New("the reducer stopped: " + C.GoString(C.reducer_stopped()))
}

// A loan lets the library read Go's memory in place, until Unpin is called.
type loan struct{ runtime.Pinner }

func pinned[T any](l *loan, items []T) *T {
	if len(items) == 0 {
		return nil
	}
	l.Pin(&items[0])
	return &items[0]
}

func (l *loan) bytes(b []byte) C.reducer_Bytes {
	return C.reducer_Bytes{data: (*C.uint8_t)(pinned(l, b)), size: C.size_t(len(b))}
}

func (l *loan) text(s string) C.reducer_Text {
	return C.reducer_Text{data: (*C.char)(unsafe.Pointer(pinned(l, []byte(s)))), size: C.size_t(len(s))}
}

func (l *loan) texts(list []string) C.reducer_TextList {
	items := make([]C.reducer_Text, len(list))
	for i, s := range list {
		items[i] = l.text(s)
	}
	return C.reducer_TextList{data: pinned(l, items), size: C.size_t(len(items))}
}

func (l *loan) families(families map[string]FamilyPolicy) C.reducer_TextFamilyPolicyTupleList {
	var items []C.reducer_TextFamilyPolicyTuple
	// They're sorted so that a policy with two mistakes always gets the same error.
	for _, name := range slices.Sorted(maps.Keys(families)) {
		family := families[name]
		item := C.reducer_FamilyPolicy{
			removable:  l.texts(family.Removable),
			protected_: l.texts(family.Protected),
			unwanted:   l.texts(family.Unwanted),
		}
		if family.Allowance != nil {
			item.allowance = C.reducer_IntOrNone{is_some: true, value: C.int64_t(*family.Allowance)}
		}
		if rule, declared := rules[family.Rule]; declared {
			item.rule = C.reducer_RuleOrNone{is_some: true, value: rule}
		}
		items = append(items, C.reducer_TextFamilyPolicyTuple{item0: l.text(name), item1: item})
	}
	return C.reducer_TextFamilyPolicyTupleList{data: pinned(l, items), size: C.size_t(len(items))}
}

// borrowed is valid only until the heap is freed.
func borrowed(text C.reducer_Text) string {
	return unsafe.String((*byte)(unsafe.Pointer(text.data)), text.size)
}

func goString(text C.reducer_Text) string { return strings.Clone(borrowed(text)) }

func goError(problem *C.reducer_Problem) error {
	switch problem.kind {
	case C.reducer_Problem_bad_policy:
		return &PolicyError{goString(*(*C.reducer_Text)(unsafe.Pointer(&problem.anon0)))}
	case C.reducer_Problem_bad_history:
		return ErrBadHistory
	}
	bad := (*C.reducer_PageProblem)(unsafe.Pointer(&problem.anon0))
	return &PageError{Line: int(bad.line_number), Message: goString(bad.message)}
}

func goReduction(reduction *C.reducer_Reduction) *Reduction {
	reports := unsafe.Slice(reduction.families.data, reduction.families.size)
	families := make([]FamilyReport, len(reports))
	for i := range reports {
		families[i] = goReport(&reports[i])
	}
	return &Reduction{
		Page:        []byte(borrowed(reduction.page)),
		Explanation: goString(reduction.explanation),
		Families:    families,
	}
}

func goReport(report *C.reducer_FamilyReport) FamilyReport {
	family := FamilyReport{
		Name:          goString(report.name),
		Type:          typeNames[report.kind],
		Allowance:     int(report.allowance),
		SeriesBefore:  int(report.series_before),
		SeriesAfter:   int(report.series_after),
		RanOutOfSteps: bool(report.ran_out_of_steps),
		StartedAfresh: bool(report.started_afresh),
	}
	if borrowed(report.carried) != "0" {
		family.Carried = goString(report.carried)
	}
	details := unsafe.Pointer(&report.outcome.anon0)
	switch report.outcome.kind {
	case C.reducer_Outcome_reduced:
		removed := (*C.reducer_TextList)(details)
		for _, label := range unsafe.Slice(removed.data, removed.size) {
			family.Removed = append(family.Removed, goString(label))
		}
	case C.reducer_Outcome_withheld:
		family.Withheld = reasons[(*C.reducer_Reason)(details).kind]
	}
	return family
}
