# Counts the work that calls take, for the scripts that source this from the top folder. `stet eval`
# counts work exactly, so none of this depends on the machine.

# work FILE CALL
# Prints the work of a call that returns a table. One that fails or runs out of time gives no
# number, and that stops the script.
work() {
  stet eval "$1" --for 10m --cost "$2.has_cell(0, 0)" |
    sed -n '/=> true$/ { n; s/.* \([0-9]*\) units of work.*/\1/p; }' | grep '^[1-9]'
}

# extra FILE CALL FROM TO
# Prints how much more work the call takes, as the N in it goes from one number to another.
extra() {
  before=$(work "$1" "$(echo "$2" | sed "s/N/$3/")")
  after=$(work "$1" "$(echo "$2" | sed "s/N/$4/")")
  echo $((after - before))
}

# average FILE CALL FROM TO
# The same, for each step of N.
average() {
  total=$(extra "$@")
  echo $((total / ($4 - $3)))
}

# compare WHAT USUAL FOUND
# The amount that was found may be a quarter more than the usual one.
compare() {
  echo "$1: $3 units of work, against $2"
  test "$3" -gt 0
  test "$3" -le $(($2 * 5 / 4))
}
