package stacktraces

import (
	"encoding/json"
	"fmt"
	"reflect"
	"strings"
	"testing"
)

// collectors write one whole line as a record. The source is "stderr" or "stdout".
var collectors = map[LogForm]func(source, line string) string{
	CRI: func(source, line string) string {
		return fmt.Sprintf("2027-01-09T03:14:07.123456789Z %s F %s\n", source, line)
	},
	Docker: func(source, line string) string {
		record, _ := json.Marshal(map[string]string{"log": line + "\n", "stream": source, "time": "2027-01-09T03:14:07Z"})
		return string(record) + "\n"
	},
	Journal: func(source, line string) string { return fmt.Sprintf("Jan 09 03:14:07 web1 %s: %s\n", source, line) },
	Compose: func(source, line string) string { return fmt.Sprintf("%s  | %s\n", source, line) },
}

// collected puts another source's line after each of the output's.
func collected(form LogForm, output string) []byte {
	var log []byte
	for _, line := range strings.Split(strings.TrimSuffix(output, "\n"), "\n") {
		log = append(log, collectors[form]("stderr", line)+collectors[form]("stdout", "Error: cache miss")...)
	}
	return log
}

func TestEachFormGivesTheBareAnswerAndItsSource(t *testing.T) {
	crash := sample(t, "java")
	for form, source := range map[LogForm]string{CRI: "stderr", Docker: "stderr", Journal: "web1 stderr", Compose: "stderr"} {
		log := collected(form, strings.Repeat(string(crash), 3))
		options := Options{CompanyPrefixes: acme.CompanyPrefixes, Log: form}

		want, _ := Summarize(crash, 480, acme)
		want.Source, want.Starts = source, 3
		if got, err := Summarize(log, 480, options); err != nil || got != want {
			t.Errorf("%s: got %+v, %v", form, got, err)
		}

		wantTrace, _ := Parse(crash, acme)
		wantTrace.Source, wantTrace.Starts = source, 3
		if got, err := Parse(log, options); err != nil || !reflect.DeepEqual(got, wantTrace) {
			t.Errorf("%s: got %+v, %v", form, got, err)
		}
	}
}

func TestLogErrors(t *testing.T) {
	for _, c := range []struct {
		form   LogForm
		output string
		want   error
	}{
		{"syslog", "", ErrUnknownForm},
		{"CRI", string(sample(t, "java")), ErrUnknownForm},
		{Docker, "", ErrNoRecord},
		{CRI, string(sample(t, "java")), ErrNoRecord},
		{Compose, "shop-1  | Error: cache miss", ErrNoTrace},
	} {
		_, parseErr := Parse([]byte(c.output), Options{Log: c.form})
		_, summarizeErr := Summarize([]byte(c.output), 480, Options{Log: c.form})
		if parseErr != c.want || summarizeErr != c.want {
			t.Errorf("%s: %v and %v, not %v", c.form, parseErr, summarizeErr, c.want)
		}
	}
}
