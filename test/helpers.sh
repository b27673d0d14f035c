# What the scripts here share. It has no #! line, so it isn't run as a test.

# Checks that a row of the file `out` begins with these words, however they're spaced.
expect_row() {
  tr -s ' ' < out | grep -q "^$1\( \|$\)" || { echo "expected '$1' in: $(tail out)"; exit 1; }
}
