// Logs a panic, and then dies of a signal. See marks_test.go.
package main

import (
	"syscall"
	"time"
)

func main() {
	println("panic: cache miss")
	syscall.Kill(syscall.Getpid(), syscall.SIGQUIT)
	time.Sleep(10 * time.Second)
}
