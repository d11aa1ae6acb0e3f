// test/hosts.sh builds a printer that calls this in place of realloc. Its memory runs out after
// the number of calls that's in ALLOCATIONS.
#undef realloc
#include <errno.h>
#include <stdlib.h>

void *scarce_realloc(void *old, size_t size) {
  static int count;
  if (count++ < atoi(getenv("ALLOCATIONS"))) return realloc(old, size);
  errno = ENOMEM;
  return NULL;
}
