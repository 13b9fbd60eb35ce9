package main

import (
	"encoding/json"
	"fmt"
	"os"
	"path/filepath"
	"reflect"
	"strings"
	"testing"

	"metrics/reducer"
)

const demoPolicy = "../../../demo/policy.json"

const wantPage = `# HELP http_requests_total Requests served.
# TYPE http_requests_total counter
http_requests_total{code="200",tenant="acme"} 1204017
http_requests_total{code="500",tenant="acme"} 3
http_requests_total{code="200",tenant="zeta"} 300
# TYPE request_seconds histogram
request_seconds_bucket{le="0.5"} 9
request_seconds_bucket{le="+Inf"} 12
request_seconds_sum 6.3
request_seconds_count 12
# TYPE queue_depth gauge
queue_depth 10
# TYPE up gauge
up 1
`

const wantExplanation = `21 series in, 9 out. Families: 1 unchanged, 3 reduced, 2 withheld.
http_requests_total (5 series, allowance 4): reduced to 3 by removing user
request_seconds (8 series, allowance 4): reduced to 4 by removing user
queue_depth (2 series, allowance 1): reduced to 1 by removing worker
cache_hit_ratio (2 series, allowance 1): withheld, because no rule is declared for combining its readings
invoices_total (3 series, allowance 2): withheld, because the labels that may not be removed still make 3 series
`

func TestTheDemo(t *testing.T) {
	input, err := os.Open("../../../demo/page.txt")
	if err != nil {
		t.Fatal(err)
	}
	defer input.Close()

	var page, explanation strings.Builder
	if err := run([]string{demoPolicy}, input, &page, &explanation); err != nil {
		t.Fatal(err)
	}
	if page.String() != wantPage || explanation.String() != wantExplanation {
		t.Errorf("got\n%s\n%s", &page, &explanation)
	}
}

func TestNothingIsWrittenAfterAnError(t *testing.T) {
	for want, args := range map[string][]string{
		"usage":                          nil,
		"no such file":                   {"missing.json"},
		"line 2: expected a metric name": {demoPolicy},
	} {
		var output strings.Builder
		err := run(args, strings.NewReader("up 1\n<html>\n"), &output, &output)
		if err == nil || !strings.Contains(err.Error(), want) || output.Len() > 0 {
			t.Errorf("got %v and %q, want only an error with %q", err, &output, want)
		}
	}
}

const counterPage = `# TYPE c counter
c{user="a",code="200"} 1
c{user="a",code="500"} 2
c{user="b",code="200"} 4
c{user="b",code="500"} 8
`

// runWith runs the command on counterPage, with this text as its policy file.
func runWith(t *testing.T, policy string) (page, explanation string, err error) {
	t.Helper()
	path := filepath.Join(t.TempDir(), "policy.json")
	if err := os.WriteFile(path, []byte(policy), 0o600); err != nil {
		t.Fatal(err)
	}
	var stdout, stderr strings.Builder
	err = run([]string{path}, strings.NewReader(counterPage), &stdout, &stderr)
	return stdout.String(), stderr.String(), err
}

func TestAForgottenAllowanceIsRefused(t *testing.T) {
	for _, policy := range []string{
		`{"removable":["user"]}`,
		`{"allowance":null}`,
		`{"families":{"c":{"allowance":5}}}`,
		`null`,
		`{"allowence":5}`,
	} {
		page, _, err := runWith(t, policy)
		if err == nil || !strings.Contains(err.Error(), `"allowance"`) || page != "" {
			t.Errorf("%s: got %v and %q, want only an error that names the allowance", policy, err, page)
		}
	}
}

// Go gives a forgotten setting its zero value, which must never cost a family that fits.
func TestEverySettingIsRequiredOrSafeToForget(t *testing.T) {
	for layout, settings := range map[string]reflect.Type{
		`%s`: reflect.TypeFor[reducer.Policy](),
		`{"allowance": 4, "families": {"c": %s}}`: reflect.TypeFor[reducer.FamilyPolicy](),
	} {
		for _, field := range reflect.VisibleFields(settings) {
			key := field.Tag.Get("json")
			missing, null := map[string]any{"allowance": 4}, map[string]any{"allowance": 4}
			delete(missing, key)
			null[key] = nil
			for _, given := range []map[string]any{missing, null} {
				text, err := json.Marshal(given)
				if err != nil {
					t.Fatal(err)
				}
				policy := fmt.Sprintf(layout, text)
				page, _, err := runWith(t, policy)
				if policy == string(text) && key == "allowance" {
					if err == nil || page != "" {
						t.Errorf("%s: got %q, want only an error", policy, page)
					}
				} else if err != nil || page != counterPage {
					t.Errorf("%s: got %v and %q, want the whole page", policy, err, page)
				}
			}
		}
	}
}

func TestAWrittenZeroWithholdsEverything(t *testing.T) {
	page, explanation, err := runWith(t, `{"allowance":0}`)
	if err != nil || page != "" || !strings.Contains(explanation, "c (4 series, allowance 0): withheld") {
		t.Errorf("got %v, %q and %q", err, page, explanation)
	}
}

func TestALabelThatCouldNeverMatchIsRefused(t *testing.T) {
	page, _, err := runWith(t, `{"allowance":1,"families":{"c":{"removable":["user "]}}}`)
	if err == nil || err.Error() != `bad policy: "user " isn't a label name` || page != "" {
		t.Errorf("got %v and %q", err, page)
	}
}

func TestUnwantedLabelsComeFromThePolicyAndTheFamily(t *testing.T) {
	page, explanation, err := runWith(t, `{"allowance":10,"unwanted":["user"],"families":{"c":{"unwanted":["code"]}}}`)
	if err != nil || page != "# TYPE c counter\nc 15\n" ||
		!strings.HasSuffix(explanation, "c (4 series, allowance 10): reduced to 1 by removing code, user\n") {
		t.Errorf("got %v, %q and %q", err, page, explanation)
	}
}

func TestAStarOrABadNameCannotBeUnwanted(t *testing.T) {
	for _, layout := range []string{
		`{"allowance":10,"unwanted":[%q]}`,
		`{"allowance":10,"families":{"c":{"unwanted":[%q]}}}`,
	} {
		for _, name := range []string{"*", "user id"} {
			page, _, err := runWith(t, fmt.Sprintf(layout, name))
			if err == nil || err.Error() != fmt.Sprintf("bad policy: %q isn't a label name", name) || page != "" {
				t.Errorf("got %v and %q", err, page)
			}
		}
	}
}

func TestAMistypedPolicyIsRefused(t *testing.T) {
	for _, text := range []string{
		`{"allowance": 1, "protect": ["tenant"]}`,
		`{"allowance": 1, "families": {"up": {"protect": ["tenant"]}}}`,
		`{"allowance": 1}, "protected": ["tenant"]}`,
		`{"allowance": 1, "protected": ["tenant"], "removable": ["*"], "protected": ["region"]}`,
		`{"allowance": 1, "families": {"up": {"protected": ["tenant"]}, "up": {"allowance": 1}}}`,
	} {
		if _, err := parsePolicy([]byte(text)); err == nil {
			t.Errorf("accepted %s", text)
		}
	}
}

// A later key would replace an earlier one, so no setting may be given twice, in any spelling.
func TestEverySettingIsAcceptedOnceAndRefusedTwice(t *testing.T) {
	for layout, settings := range map[string]reflect.Type{
		`{%s}`: reflect.TypeFor[reducer.Policy](),
		`{"allowance": 1, "families": {"first": {"rule": "sum", "protected": ["a", "a"]}, "up": {%s}}}`: reflect.TypeFor[reducer.FamilyPolicy](),
	} {
		for _, field := range reflect.VisibleFields(settings) {
			key := field.Tag.Get("json")
			value, others := "null", `, "allowance": 1`
			if key == "allowance" {
				value, others = "1", ""
			}
			for _, spelling := range []string{key, strings.ToUpper(key), fmt.Sprintf(`\u%04x%s`, key[0], key[1:])} {
				once := fmt.Sprintf(`"%s": %s%s`, spelling, value, others)
				expectAccepted(t, fmt.Sprintf(layout, once), true)
				expectAccepted(t, fmt.Sprintf(layout, fmt.Sprintf(`"%s": %s, %s`, key, value, once)), false)
			}
		}
	}
}

func TestFamiliesAreToldApartByTheirExactNames(t *testing.T) {
	names := []string{"up", "UP", "families", "Families"}
	for _, first := range names {
		for _, second := range names {
			text := fmt.Sprintf(`{"allowance": 1, "families": {%q: {"rule": "sum"}, "other": {}, %q: {"rule": "sum"}}}`, first, second)
			expectAccepted(t, text, first != second)
		}
	}
}

func expectAccepted(t *testing.T, text string, want bool) {
	t.Helper()
	if _, err := parsePolicy([]byte(text)); (err == nil) != want {
		t.Errorf("%s: got the error %v", text, err)
	}
}
