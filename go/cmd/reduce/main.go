// Command reduce is a small caller of the reducer package. It reads a metrics page from standard
// input, and writes the reduced page to standard output and the explanation to standard error.
//
//	reduce [--history FILE] policy.json < page.txt
//
// It exits with 0 if it wrote a page, even one with families withheld, and with 1 if it failed.
// FILE holds one service's history, and is replaced only by a run that succeeds.
package main

import (
	"bytes"
	"encoding/json"
	"errors"
	"fmt"
	"io"
	"os"
	"strings"

	"metrics/reducer"
)

func main() {
	if err := run(os.Args[1:], os.Stdin, os.Stdout, os.Stderr); err != nil {
		fmt.Fprintln(os.Stderr, "reduce:", err)
		os.Exit(1)
	}
}

func run(args []string, input io.Reader, output, explanation io.Writer) error {
	var historyPath string
	if len(args) == 3 && args[0] == "--history" && args[1] != "" {
		historyPath, args = args[1], args[2:]
	}
	if len(args) != 1 {
		return errors.New("usage: reduce [--history FILE] POLICY.json < PAGE")
	}
	text, err := os.ReadFile(args[0])
	if err != nil {
		return err
	}
	policy, err := parsePolicy(text)
	if err != nil {
		return fmt.Errorf("%s: %w", args[0], err)
	}
	page, err := io.ReadAll(input)
	if err != nil {
		return err
	}

	write := func(reduction *reducer.Reduction) error {
		if _, err := output.Write(reduction.Page); err != nil {
			return err
		}
		_, err := io.WriteString(explanation, reduction.Explanation)
		return err
	}
	if historyPath != "" {
		return reduceWithHistory(page, policy, historyPath, write)
	}
	reduction, err := reducer.Reduce(page, policy)
	if err != nil {
		return err
	}
	return write(reduction)
}

func parsePolicy(text []byte) (reducer.Policy, error) {
	policy, err := decodePolicy(text)
	if lacksAllowance(text) {
		err = errors.Join(err, errors.New(`the policy needs a top-level "allowance"`))
	}
	return policy, err
}

// lacksAllowance reports whether the allowance is missing or null. Decoding takes either for 0,
// which would withhold every family.
func lacksAllowance(text []byte) bool {
	var given struct{ Allowance *int }
	return json.Unmarshal(text, &given) == nil && given.Allowance == nil
}

// decodePolicy refuses what it doesn't know, since a misspelled "protected" would protect nothing.
func decodePolicy(text []byte) (reducer.Policy, error) {
	var policy reducer.Policy
	decoder := json.NewDecoder(bytes.NewReader(text))
	decoder.DisallowUnknownFields()
	if err := decoder.Decode(&policy); err != nil {
		return policy, err
	}
	if _, err := decoder.Token(); err != io.EOF {
		return policy, errors.New("there's more text after the policy")
	}
	return policy, checkKeys(json.NewDecoder(bytes.NewReader(text)), 0)
}

// The keys at this depth of a policy are the names of families.
const familiesDepth = 1

// checkKeys reads one value and refuses any key that's repeated in it. Decode keeps only the last,
// so a second "protected" would undo the first.
func checkKeys(decoder *json.Decoder, depth int) error {
	opening, err := decoder.Token()
	if _, isNested := opening.(json.Delim); err != nil || !isNested {
		return err
	}
	seen := map[string]bool{}
	for decoder.More() {
		if opening == json.Delim('{') {
			token, err := decoder.Token()
			if err != nil {
				return err
			}
			key := token.(string)
			if depth != familiesDepth {
				key = strings.ToUpper(key) // Decode ignores the case of a setting's name.
			}
			if seen[key] {
				return fmt.Errorf("%q is given twice", token)
			}
			seen[key] = true
		}
		if err := checkKeys(decoder, depth+1); err != nil {
			return err
		}
	}
	_, err = decoder.Token()
	return err
}
