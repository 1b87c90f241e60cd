// Each screen gives its own address, so this file only has to bring them in.
import ./guide/guide
import ./layout { Layout }
import ./play/breed_screen { NotFound }

view Elsewhere() at else in Layout { <NotFound/> }
