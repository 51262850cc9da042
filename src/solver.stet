// The C library in emfit/, as Stet sees it. solver.c answers the port.

import glue
import grants

// The end-member set that the library has loaded.
pub foreign type EndMembers

// Where a file really is, with no links on the way, and a hash of its end members. The sandbox only
// lets the library read the place that the file's name led to at the start.
pub data Source { real_path: List<u8>, fingerprint: u64 }

// What a file holds, apart from its curves. The names are bytes, since the file may not be UTF-8.
// `too_alike` is the position of an end member that can't be told apart from the others, if any.
pub data Catalog { names: List<List<u8>>, edges: List<F64>, too_alike: Size?, source: Source }

// There's a proportion for each end member, in the catalog's order. `unexplained` is the part of
// the grab that lies above its fit.
pub data Fit { proportions: List<F64>, residual: F64, unexplained: F64 }

pub port Solver {
  read_catalog(file: grants.Readable) readonly -> Catalog fails glue.LibraryError

  // Ends the library's process, as a crash would, unless the file still has its fingerprint.
  EndMembers.load(source: Source) -> EndMembers

  // The answer is none if the best fit uses no end member at all, and so has no proportions.
  // A fit takes microseconds, so the time limit only matters if the library hangs.
  EndMembers.fit(self, amounts: [F64]) readonly within 1m -> ok(Fit?) | failed(glue.LibraryError)
    guarded claim if result is :ok(some(fit)) { fit.proportions.all(part => 0.0 <= part <= 1.0) }
    guarded claim if result is :ok(some(fit)) { (fit.proportions.sum() - 1.0).abs() <= 1e-9 }
    guarded claim if result is :ok(some(fit)) { 0.0 <= fit.residual < F64.infinity() }
    guarded claim if result is :ok(some(fit)) { 0.0 <= fit.unexplained <= 1.0 }
}
