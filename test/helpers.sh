# Helpers for the scripts that run large inputs through the built program, $PROGRAM.

example=$(cd "$(dirname "$0")/../example" && pwd)

# rows HEADER FIRST END FORMAT prints a CSV file. FORMAT is an awk expression of the row's number, i.
rows() { awk "BEGIN { print \"$1\"; for (i = $2; i < $3; i++) print $4 }"; }

# The inputs are large enough that quadratic work would run out of this time.
run() { timeout 60 "$PROGRAM" "$@"; }

# scene FUNCTION runs the function in an empty folder of its own, which is removed if it passes.
scene() {
  echo "scene: $1"
  mkdir "$1"
  (cd "$1"; "$1")
  rm -r "$1"
}
