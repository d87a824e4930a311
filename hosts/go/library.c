#include "lib/song_rights_rt.c"
#include "lib/song_rights_try.c"
