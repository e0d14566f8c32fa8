# The scripts that compare work read this with `.`, from the package's folder.

# Gives each argument to `stet eval` as its lines, and prints the work that each result took. That's
# a count, so it doesn't vary as times do.
costs() {
  printf '%s\n' "$@" | stet eval trapbits.stet --cost | awk '$1 == "cost:" { print $2 }'
}
