// The C library in emfit/, as Stet sees it. solver.c answers the port.

import glue
import grants

// The end-member set that the library has loaded.
pub foreign type EndMembers

// What a set holds, apart from its curves. The names are bytes, since the file may not be UTF-8.
pub data Catalog { names: List<List<u8>>, edges: List<F64> }

pub port Solver {
  EndMembers.load(file: grants.Readable) -> EndMembers fails glue.LibraryError
  EndMembers.catalog(self) readonly -> Catalog
}
