// Pagetext reads a crash from standard input, and prints the text of a page for it.
//
//	pagetext [-limit BYTES] [-log FORM] [-hide PREFIX]... [COMPANY_PREFIX ...] < crash.txt
//
// It exits with 3 if the limit is too small, with 2 for bad flags, and with 1 for any other error.
package main

import (
	"errors"
	"flag"
	"fmt"
	"io"
	"os"

	"stacktraces"
)

func main() { os.Exit(run(os.Args[1:], os.Stdin, os.Stdout, os.Stderr)) }

func run(args []string, stdin io.Reader, stdout, stderr io.Writer) int {
	flags := flag.NewFlagSet("pagetext", flag.ContinueOnError)
	flags.SetOutput(stderr)
	limit := flags.Int("limit", 480, "the most `bytes` in the page, not counting the last line break")
	var form stacktraces.LogForm
	flags.Func("log", "page the latest crash in a log of this `form`: cri, docker, journal or compose", func(name string) error {
		form = stacktraces.LogForm(name)
		return form.Check()
	})
	var hidden []string
	flags.Func("hide", "only count the frames that this `prefix` matches (may be repeated)", func(prefix string) error {
		hidden = append(hidden, prefix)
		return nil
	})
	if flags.Parse(args) != nil {
		return 2
	}

	err := page(stdin, stdout, *limit, stacktraces.Options{CompanyPrefixes: flags.Args(), Log: form, HiddenPrefixes: hidden})
	if err == nil {
		return 0
	}
	fmt.Fprintln(stderr, "pagetext:", err)
	var tooSmall *stacktraces.TooSmallError
	if errors.As(err, &tooSmall) {
		return 3
	}
	return 1
}

func page(crash io.Reader, out io.Writer, limit int, options stacktraces.Options) error {
	output, err := io.ReadAll(crash)
	if err != nil {
		return err
	}
	summary, err := stacktraces.Summarize(output, limit, options)
	if err != nil {
		return err
	}
	_, err = fmt.Fprintln(out, summary.Text)
	return err
}
