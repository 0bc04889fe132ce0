package stacktraces

import (
	"encoding/json"
	"fmt"
	"reflect"
	"strings"
	"testing"
	"time"
)

// collectors write one whole line as a record. The source is "stderr" or "stdout".
var collectors = map[LogForm]func(source, line string) string{
	CRI: func(source, line string) string {
		return fmt.Sprintf("2027-01-09T03:14:07.123456789Z %s F %s\n", source, line)
	},
	Docker: func(source, line string) string {
		record, _ := json.Marshal(map[string]string{"log": line + "\n", "stream": source, "time": "2027-01-09T03:14:07Z"})
		return string(record) + "\n"
	},
	Journal: func(source, line string) string { return fmt.Sprintf("Jan 09 03:14:07 web1 %s: %s\n", source, line) },
	Compose: func(source, line string) string { return fmt.Sprintf("%s  | %s\n", source, line) },
}

// collected puts another source's line after each of the output's.
func collected(form LogForm, output string) []byte {
	var log []byte
	for _, line := range strings.Split(strings.TrimSuffix(output, "\n"), "\n") {
		log = append(log, collectors[form]("stderr", line)+collectors[form]("stdout", "Error: cache miss")...)
	}
	return log
}

func TestEachFormGivesTheBareAnswerAndItsSource(t *testing.T) {
	crash := sample(t, "java")
	for form, source := range map[LogForm]string{CRI: "stderr", Docker: "stderr", Journal: "web1 stderr", Compose: "stderr"} {
		log := collected(form, strings.Repeat(string(crash), 3))
		options := Options{CompanyPrefixes: acme.CompanyPrefixes, Log: form}

		want, _ := Summarize(crash, 480, acme)
		want.Source, want.Starts = source, 3
		if got, err := Summarize(log, 480, options); err != nil || got != want {
			t.Errorf("%s: got %+v, %v", form, got, err)
		}

		wantTrace, _ := Parse(crash, acme)
		wantTrace.Source, wantTrace.Starts = source, 3
		if got, err := Parse(log, options); err != nil || !reflect.DeepEqual(got, wantTrace) {
			t.Errorf("%s: got %+v, %v", form, got, err)
		}
	}
}

func TestHidingChangesALogsPageAsItDoesTheBareOneAndNothingElse(t *testing.T) {
	crash, hidden := sample(t, "node"), []string{"org.spring", "node:internal"}
	bare, err := Summarize(crash, 9999, Options{HiddenPrefixes: hidden})
	if err != nil || strings.Contains(bare.Text, "node:internal") || !strings.Contains(bare.Text, " at price ") {
		t.Fatalf("%v\n%s", err, bare.Text)
	}

	for form := range collectors {
		log := collected(form, strings.Repeat(string(crash), 2))
		wantTrace, _ := Parse(log, Options{Log: form})
		options := Options{Log: form, HiddenPrefixes: hidden}
		if got, err := Parse(log, options); err != nil || !reflect.DeepEqual(got, wantTrace) {
			t.Errorf("%s: got %+v, %v", form, got, err)
		}

		want := bare
		want.Source, want.Starts = wantTrace.Source, 2
		if got, err := Summarize(log, 9999, options); err != nil || got != want {
			t.Errorf("%s: got %+v, %v", form, got, err)
		}
	}
}

func TestLogErrors(t *testing.T) {
	for _, c := range []struct {
		form   LogForm
		output string
		want   error
	}{
		{"syslog", "", ErrUnknownForm},
		{"CRI", string(sample(t, "java")), ErrUnknownForm},
		{Docker, "", ErrNoRecord},
		{CRI, string(sample(t, "java")), ErrNoRecord},
		{Compose, "shop-1  | Error: cache miss", ErrNoTrace},
	} {
		_, parseErr := Parse([]byte(c.output), Options{Log: c.form})
		_, summarizeErr := Summarize([]byte(c.output), 480, Options{Log: c.form})
		if parseErr != c.want || summarizeErr != c.want {
			t.Errorf("%s: %v and %v, not %v", c.form, parseErr, summarizeErr, c.want)
		}
	}
}

// Each log has about 20 MB. Work that grew faster than its size would take minutes.
func TestLargeLogs(t *testing.T) {
	const mark, frame = `Exception in thread "main" a.AError`, "\tat a.A.f(A.java:1)"
	cri, docker, journal, compose := collectors[CRI], collectors[Docker], collectors[Journal], collectors[Compose]
	crash := func(record func(source, line string) string, source string) string {
		return record(source, mark) + record(source, frame)
	}
	for _, c := range []struct {
		name   string
		form   LogForm
		log    string
		source string
		starts int64
		frames int64
	}{
		{"a quiet log", CRI, strings.Repeat(cri("stdout", "GET /cart 200"), 370_000) + crash(cri, "stderr"), "stderr", 1, 1},
		{"many sources", Compose, repeated(270_000, func(i int) string { return crash(compose, fmt.Sprint(i)) }), "269999", 270_000, 1},
		{"many sources with no start", Journal, repeated(370_000, func(i int) string { return journal(fmt.Sprintf("a[%d]", i), frame) }), "web1 a[369999]", 0, 1},
		{"many starts", Docker, strings.Repeat(crash(docker, "stderr"), 110_000), "stderr", 110_000, 1},
		{"many starts that don't count", Compose, strings.Repeat(compose("a", mark), 480_000) + compose("a", frame), "a", 1, 1},
		{"many panics with no goroutine", Compose, strings.Repeat(compose("a", "panic: x"), 1_400_000) + crash(compose, "a"), "a", 1, 1},
		{"many pieces", CRI, cri("stderr", mark) + strings.Repeat("2027-01-09T03:14:07Z stderr P x\n", 620_000) + cri("stderr", "") + cri("stderr", frame), "stderr", 1, 1},
		{"many halves", Docker, docker("a", mark) + strings.Repeat(`{"log":"\ud83d","stream":"a"}`+"\n", 660_000) + docker("a", "") + docker("a", frame), "a", 1, 1},
		{"many lines in a record", Docker, docker("a", strings.Repeat("up\n", 5_000_000)) + crash(docker, "a"), "a", 1, 1},
		{"many cut records", Docker, strings.Repeat(`{"log":"x","stream":"a`+"\n", 870_000) + crash(docker, "a"), "a", 1, 1},
		{"many quoted starts", Compose, compose("a", "Error: x") + compose("a", "    at f (a.js:1:1) {") + strings.Repeat(compose("a", "  "+mark+","), 450_000), "a", 0, 1},
		{"one long crash", Compose, compose("a", mark) + repeated(500_000, func(i int) string {
			return compose("a", fmt.Sprintf("\tat a.Tree.walk%d(Tree.java:1)", i))
		}), "a", 1, 500_000},
	} {
		start := time.Now()
		summary, err := Summarize([]byte(c.log), 480, Options{Log: c.form})
		took := time.Since(start)
		t.Logf("%s: %d bytes in %v", c.name, len(c.log), took)
		if err != nil || summary.Source != c.source || summary.Starts != c.starts || framesStated(summary.Text) != c.frames {
			t.Errorf("%s: %v\n%+v", c.name, err, summary)
		}
		if took > 20*time.Second {
			t.Errorf("%s: took %v", c.name, took)
		}
	}
}
