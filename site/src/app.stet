// Each screen gives its own address, so this file only has to bring them in.
import ./guide/guide
import ./play/breed_screen { NotFound }

view Elsewhere() at else { <NotFound/> }
