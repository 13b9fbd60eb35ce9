package main

import (
	"fmt"
	"os"
	"reflect"
	"strings"
	"testing"

	"metrics/reducer"
)

const demoPolicy = "../../../demo/policy.json"

const wantPage = `# HELP http_requests_total Requests served.
# TYPE http_requests_total counter
http_requests_total{code="200",tenant="acme"} 1204017
http_requests_total{code="500",tenant="acme"} 3
http_requests_total{code="200",tenant="zeta"} 300
# TYPE request_seconds histogram
request_seconds_bucket{le="0.5"} 9
request_seconds_bucket{le="+Inf"} 12
request_seconds_sum 6.3
request_seconds_count 12
# TYPE queue_depth gauge
queue_depth 10
# TYPE up gauge
up 1
`

const wantExplanation = `21 series in, 9 out. Families: 1 unchanged, 3 reduced, 2 withheld.
http_requests_total (5 series, allowance 4): reduced to 3 by removing user
request_seconds (8 series, allowance 4): reduced to 4 by removing user
queue_depth (2 series, allowance 1): reduced to 1 by removing worker
cache_hit_ratio (2 series, allowance 1): withheld, because no rule is declared for combining its readings
invoices_total (3 series, allowance 2): withheld, because the labels that may not be removed still make 3 series
`

func TestTheDemo(t *testing.T) {
	input, err := os.Open("../../../demo/page.txt")
	if err != nil {
		t.Fatal(err)
	}
	defer input.Close()

	var page, explanation strings.Builder
	if err := run([]string{demoPolicy}, input, &page, &explanation); err != nil {
		t.Fatal(err)
	}
	if page.String() != wantPage || explanation.String() != wantExplanation {
		t.Errorf("got\n%s\n%s", &page, &explanation)
	}
}

func TestNothingIsWrittenAfterAnError(t *testing.T) {
	for want, args := range map[string][]string{
		"usage":                          nil,
		"no such file":                   {"missing.json"},
		"line 2: expected a metric name": {demoPolicy},
	} {
		var output strings.Builder
		err := run(args, strings.NewReader("up 1\n<html>\n"), &output, &output)
		if err == nil || !strings.Contains(err.Error(), want) || output.Len() > 0 {
			t.Errorf("got %v and %q, want only an error with %q", err, &output, want)
		}
	}
}

func TestAMistypedPolicyIsRefused(t *testing.T) {
	for _, text := range []string{
		`{"protect": ["tenant"]}`,
		`{"families": {"up": {"protect": ["tenant"]}}}`,
		`{"allowance": 1}, "protected": ["tenant"]}`,
		`{"protected": ["tenant"], "removable": ["*"], "protected": ["region"]}`,
		`{"families": {"up": {"protected": ["tenant"]}, "up": {"allowance": 1}}}`,
	} {
		if _, err := parsePolicy([]byte(text)); err == nil {
			t.Errorf("accepted %s", text)
		}
	}
}

// A later key would replace an earlier one, so no setting may be given twice, in any spelling.
func TestEverySettingIsAcceptedOnceAndRefusedTwice(t *testing.T) {
	for layout, settings := range map[string]reflect.Type{
		`{%s}`: reflect.TypeFor[reducer.Policy](),
		`{"families": {"first": {"rule": "sum", "protected": ["a", "a"]}, "up": {%s}}}`: reflect.TypeFor[reducer.FamilyPolicy](),
	} {
		for _, field := range reflect.VisibleFields(settings) {
			key := field.Tag.Get("json")
			for _, spelling := range []string{key, strings.ToUpper(key), fmt.Sprintf(`\u%04x%s`, key[0], key[1:])} {
				once := fmt.Sprintf(`"%s": null`, spelling)
				expectAccepted(t, fmt.Sprintf(layout, once), true)
				expectAccepted(t, fmt.Sprintf(layout, fmt.Sprintf(`"%s": null, %s`, key, once)), false)
			}
		}
	}
}

func TestFamiliesAreToldApartByTheirExactNames(t *testing.T) {
	names := []string{"up", "UP", "families", "Families"}
	for _, first := range names {
		for _, second := range names {
			text := fmt.Sprintf(`{"families": {%q: {"rule": "sum"}, "other": {}, %q: {"rule": "sum"}}}`, first, second)
			expectAccepted(t, text, first != second)
		}
	}
}

func expectAccepted(t *testing.T, text string, want bool) {
	t.Helper()
	if _, err := parsePolicy([]byte(text)); (err == nil) != want {
		t.Errorf("%s: got the error %v", text, err)
	}
}
