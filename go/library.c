#include "lib/crewsim_rt.c"
#include "lib/crewsim_try.c"
