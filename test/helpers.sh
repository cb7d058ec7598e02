# The other scripts source this. It has no #! line, so it isn't run by itself.

# Runs $PROGRAM with these options on several numbers of threads, and leaves its output in `out`.
# Each run has to print the same, and to save the same if the options have `--save saved.xyz`.
same_on_any_threads() {
  rm -f saved.xyz expected.xyz
  "$PROGRAM" "$@" --threads 1 > expected
  if [ -e saved.xyz ]; then mv saved.xyz expected.xyz; fi

  for threads in 2 3 4 9; do
    # STET_CORES lets the program start more threads than this machine has cores.
    STET_CORES=$threads "$PROGRAM" "$@" --threads $threads > out
    diff expected out
    if [ -e expected.xyz ] || [ -e saved.xyz ]; then cmp expected.xyz saved.xyz; fi
  done
}
