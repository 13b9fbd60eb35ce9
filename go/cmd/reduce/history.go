package main

import (
	"errors"
	"fmt"
	"io/fs"
	"os"
	"os/signal"
	"path/filepath"
	"syscall"

	"metrics/reducer"
)

// reduceWithHistory replaces the history at path, but only once write has succeeded.
func reduceWithHistory(page []byte, policy reducer.Policy, path string, write func(*reducer.Reduction) error) error {
	// If it's a link, the file that it leads to is the one to replace.
	if target, err := filepath.EvalSymlinks(path); err == nil {
		path = target
	}
	history, mode, err := readHistory(path)
	if err != nil {
		return fmt.Errorf("can't read the history: %w", err)
	}
	reduction, next, err := reducer.ReduceWithHistory(page, policy, history)
	if errors.Is(err, reducer.ErrBadHistory) {
		return fmt.Errorf("%s: %w", path, err)
	} else if err != nil {
		return err
	}

	// The next history is on disk before the page is written, since a page that's stored without its
	// history could be higher than the one after it. A closed pipe mustn't leave that copy behind.
	signal.Ignore(syscall.SIGPIPE)
	staged, err := os.CreateTemp(filepath.Dir(path), ".history-*")
	if err != nil {
		return fmt.Errorf("can't save the history %s: %w", path, err)
	}
	defer os.Remove(staged.Name())
	_, err = staged.Write(next)
	if err := errors.Join(err, staged.Chmod(mode), staged.Sync(), staged.Close()); err != nil {
		return fmt.Errorf("can't save the history %s: %w", path, err)
	}

	if err := write(reduction); err != nil {
		return err
	}
	if err := os.Rename(staged.Name(), path); err != nil {
		return fmt.Errorf("can't save the history: %w", err)
	}

	// This makes the rename outlast a power cut. The file has been replaced, so it's too late to fail.
	if folder, err := os.Open(filepath.Dir(path)); err == nil {
		folder.Sync()
		folder.Close()
	}
	return nil
}

// readHistory also returns the permissions that the next history should have.
func readHistory(path string) ([]byte, fs.FileMode, error) {
	info, err := os.Stat(path)
	if errors.Is(err, fs.ErrNotExist) {
		return nil, 0o600, nil
	} else if err != nil {
		return nil, 0, err
	}
	// A device such as /dev/null would read as an empty history, and then be replaced.
	if !info.Mode().IsRegular() {
		return nil, 0, fmt.Errorf("%s isn't a regular file", path)
	}
	history, err := os.ReadFile(path)
	return history, info.Mode().Perm(), err
}
