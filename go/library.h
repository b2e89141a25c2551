#include "lib/lifeguard.h"

// The header defines these types' names as macros too, which cgo rejects as inconsistent.
#undef lifeguard_DurationSlice
#undef lifeguard_Text
#undef lifeguard_TextList
#undef lifeguard_TowerSlice
