#include <stdlib.h>
#include "lib/song_rights.h"

// The header also defines these types' names as macros, and cgo then takes each of them for a
// different type in each Go file.
#undef song_rights_IngredientSlice
#undef song_rights_PieceList
#undef song_rights_Str
#undef song_rights_Text
#undef song_rights_TextList
#undef song_rights_TextSlice
#undef song_rights_U64List
