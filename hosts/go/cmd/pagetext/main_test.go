package main

import (
	"strings"
	"testing"
)

const crash = "a.AError: no\n\tat org.lib.Pool.get(Pool.java:1)\n\tat com.acme.Cart.pay(Cart.java:9)\n"

const log = "a | a.AError: no\nb | up\na | \tat com.acme.Cart.pay(Cart.java:9)\n"

func TestRun(t *testing.T) {
	for _, c := range []struct {
		args, stdin    string
		code           int
		stdout, stderr string
	}{
		{"-limit 61 com.acme", crash, 0, "a.AError: no\n ... 1 frame\n at com.acme.Cart.pay (Cart.java:9)\n", ""},
		{"-limit 60 com.acme", crash, 3, "", "pagetext: the shortest summary needs 61 bytes\n"},
		{"com.acme", "all is well", 1, "", "pagetext: no stack trace was found\n"},
		{"-log compose com.acme", log, 0, "a.AError: no\n at com.acme.Cart.pay (Cart.java:9)\n", ""},
		{"-log cri com.acme", log, 1, "", "pagetext: the input has no record of that log form\n"},
		{"-log compose", "shop-1  | Error: cache miss", 1, "", "pagetext: no stack trace was found\n"},
		{"-hide org.lib com.acme", crash, 0, "a.AError: no\n ... 1 frame\n at com.acme.Cart.pay (Cart.java:9)\n", ""},
		{"-hide org.lib -hide com.acme", crash, 0, "a.AError: no\n ... 2 frames\n", ""},
		{"-log compose -hide com.acme", log, 0, "a.AError: no\n ... 1 frame\n", ""},
		{"-hide= com.acme", crash, 1, "", "pagetext: a hidden prefix is empty\n"},
	} {
		var stdout, stderr strings.Builder
		code := run(strings.Fields(c.args), strings.NewReader(c.stdin), &stdout, &stderr)
		if code != c.code || stdout.String() != c.stdout || stderr.String() != c.stderr {
			t.Errorf("%s: exit %d, stdout %q, stderr %q", c.args, code, stdout.String(), stderr.String())
		}
	}
}

func TestAnUnknownFormIsABadFlag(t *testing.T) {
	var stdout, stderr strings.Builder
	code := run([]string{"-log", "syslog"}, strings.NewReader(crash), &stdout, &stderr)
	if code != 2 || stdout.Len() > 0 || !strings.Contains(stderr.String(), "isn't cri, docker, journal or compose") {
		t.Errorf("exit %d, stdout %q, stderr %q", code, stdout.String(), stderr.String())
	}
}

func TestABadFlag(t *testing.T) {
	var out strings.Builder
	if code := run([]string{"-limit", "many"}, strings.NewReader(crash), &out, &out); code != 2 {
		t.Errorf("exit %d", code)
	}
}
