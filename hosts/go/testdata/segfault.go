// Dies in C code. See marks_test.go.
package main

// #include <sys/resource.h>
// static void pay(void) {
//   setrlimit(RLIMIT_CORE, &(struct rlimit){0, 0});
//   *(volatile int *)0 = 1;
// }
import "C"

func main() { C.pay() }
