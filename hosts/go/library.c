#include "lib/stacktraces_rt.c"
#include "lib/stacktraces_try.c"
