package main

import (
	"bytes"
	"errors"
	"io"
	"os"
	"path/filepath"
	"strings"
	"testing"
)

const (
	firstPage  = "# TYPE c counter\nc{user=\"a\"} 5\nc{user=\"b\"} 7\n"
	secondPage = "# TYPE c counter\nc{user=\"a\"} 6\nc{user=\"d\"} 1\n"
)

func check(t *testing.T, err error) {
	t.Helper()
	if err != nil {
		t.Fatal(err)
	}
}

// A service has a policy file, and a folder that holds nothing but its history.
type service struct {
	*testing.T
	policy, history string
}

// scrapedOnce starts from a history file that doesn't exist.
func scrapedOnce(t *testing.T) service {
	s := service{t, filepath.Join(t.TempDir(), "policy.json"), filepath.Join(t.TempDir(), "kept")}
	check(t, os.WriteFile(s.policy, []byte(`{"allowance": 1, "removable": ["user"]}`), 0o600))
	s.expectTotal(firstPage, "12")
	return s
}

func (s service) run(page string, output, explanation io.Writer) error {
	return run([]string{"--history", s.history, s.policy}, strings.NewReader(page), output, explanation)
}

func (s service) expectTotal(page, total string) {
	s.Helper()
	var output strings.Builder
	if err := s.run(page, &output, io.Discard); err != nil || output.String() != "# TYPE c counter\nc "+total+"\n" {
		s.Errorf("got %v and %q, want the total %s", err, &output, total)
	}
}

func (s service) expectRefused(page, want string) {
	s.Helper()
	var output strings.Builder
	if err := s.run(page, &output, &output); err == nil || !strings.Contains(err.Error(), want) || output.Len() > 0 {
		s.Errorf("got %v and %q, want only an error with %q", err, &output, want)
	}
}

func (s service) stored() []byte {
	s.Helper()
	history, err := os.ReadFile(s.history)
	check(s.T, err)
	return history
}

func (s service) expectStored(want []byte) {
	s.Helper()
	files, err := os.ReadDir(filepath.Dir(s.history))
	if err != nil || len(files) != 1 || !bytes.Equal(s.stored(), want) {
		s.Errorf("the history changed, or isn't alone in its folder: %v, %v", files, err)
	}
}

func TestTheDemosTwoScrapes(t *testing.T) {
	s := service{t, demoPolicy, filepath.Join(t.TempDir(), "billing.history")}
	for _, scrape := range []struct{ file, sample, line string }{
		{"scrape1.txt", "invoices_total 14", "invoices_total (3 series, allowance 2): reduced to 1 by removing user"},
		{"scrape2.txt", "invoices_total 16", "invoices_total (2 series, allowance 2): reduced to 1 by removing user; carried 9"},
	} {
		page, err := os.ReadFile("../../../demo/" + scrape.file)
		check(t, err)
		var output, explanation strings.Builder
		check(t, s.run(string(page), &output, &explanation))
		if !strings.HasSuffix(output.String(), "\n"+scrape.sample+"\n") || !strings.HasSuffix(explanation.String(), "\n"+scrape.line+"\n") {
			t.Errorf("got\n%s\n%s", &output, &explanation)
		}
	}
}

type brokenWriter struct{}

func (brokenWriter) Write([]byte) (int, error) { return 0, errors.New("broken") }

func TestARunThatFailsLeavesTheHistoryAsItWas(t *testing.T) {
	s := scrapedOnce(t)
	before := s.stored()

	s.expectRefused(secondPage+"<html>\n", "line 4")
	s.expectStored(before)
	if s.run(secondPage, brokenWriter{}, io.Discard) == nil || s.run(secondPage, io.Discard, brokenWriter{}) == nil {
		t.Error("a failed write wasn't reported")
	}
	s.expectStored(before)
	s.expectTotal(secondPage, "14")
}

func TestABrokenDownloadLeavesTheHistoryAsItWas(t *testing.T) {
	s := scrapedOnce(t)
	before := s.stored()

	s.expectRefused(strings.TrimSuffix(secondPage, "\n"), "line 3: the page doesn't end with a newline")
	s.expectRefused("", "line 1: the page doesn't end with a newline")
	s.expectStored(before)
	s.expectTotal(firstPage, "12")

	check(t, os.Remove(s.history))
	s.expectRefused("", "line 1")
	if files, err := os.ReadDir(filepath.Dir(s.history)); err != nil || len(files) > 0 {
		t.Errorf("a first run that failed left %v, %v", files, err)
	}
}

func TestADamagedHistoryIsRefusedAndNamed(t *testing.T) {
	s := scrapedOnce(t)
	sound := s.stored()
	damaged := [][]byte{sound[:len(sound)-1]}
	for at := range sound {
		changed := bytes.Clone(sound)
		changed[at]++
		damaged = append(damaged, changed)
	}
	for _, history := range damaged {
		check(t, os.WriteFile(s.history, history, 0o600))
		s.expectRefused(secondPage, "kept: the history is cut short or damaged")
		s.expectStored(history)
	}
}

func TestNoPageIsWrittenIfTheHistoryHasNowhereToGo(t *testing.T) {
	s := scrapedOnce(t)
	folder := filepath.Dir(s.history)
	for path, want := range map[string]string{
		filepath.Join(folder, "missing", "kept"): "can't save the history",
		filepath.Join(s.history, "kept"):         "can't read the history",
		folder:                                   "isn't a regular file",
		"":                                       "usage",
	} {
		service{t, s.policy, path}.expectRefused(secondPage, want)
	}
}

func TestALinkIsFollowedAndPermissionsAreKept(t *testing.T) {
	s := scrapedOnce(t)
	link := filepath.Join(t.TempDir(), "link")
	check(t, errors.Join(os.Symlink(s.history, link), os.Chmod(s.history, 0o640)))

	service{t, s.policy, link}.expectTotal(secondPage, "14")
	s.expectTotal(firstPage, "26")
	if info, err := os.Stat(s.history); err != nil || info.Mode() != 0o640 {
		t.Errorf("got %v and %v", info, err)
	}
}
