#include "lib/promotions_rt.c"
#include "lib/promotions_try.c"
