#include "lib/lifeguard_rt.c"
#include "lib/lifeguard_try.c"
