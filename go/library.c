// Has cgo compile the C that comes with the built library.
#include "lib/reducer_rt.c"
#include "lib/reducer_try.c"
