#include <stdlib.h>

#include "lib/promotions.h"

// The header defines this type's name as a macro too. cgo then drops the typedef, and refuses the
// package if its files come to disagree about the structs that hold one.
#undef promotions_TextList
