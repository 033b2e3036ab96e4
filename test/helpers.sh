# What the scripts in this folder share. Each of them starts in an empty folder.

fail() { echo "$*"; exit 1; }

# Runs a command, saves its standard error in the file err, and checks that its exit code is the
# one in $1, or one of several there.
expect_exit() {
  expected=$1
  shift
  code=0
  "$@" 2> err || code=$?
  case " $expected " in
    *" $code "*) ;;
    *) fail "$*: expected exit code $expected, but got $code: $(cat err)" ;;
  esac
}

# Checks that what the last expect_exit saved has a line that matches this pattern.
expect_message() { grep -q -e "$1" err || fail "unexpected message: $(cat err)"; }

# Records the file tow into the survey $1, kills the run after $2 acknowledgments, which are saved in
# the file saves, and verifies what's left. `kills` counts the runs that didn't finish first.
kills=0
record_and_kill() {
  [ -p acknowledgments ] || mkfifo acknowledgments
  "$PROGRAM" record "$1" --acknowledge < tow > acknowledgments &
  recorder=$!
  { head -n "$2" > saves; kill -KILL "$recorder" || true; } < acknowledgments
  wait "$recorder" 2> /dev/null || kills=$((kills + 1))
  "$PROGRAM" verify "$1" > /dev/null
}

# A survey for the tow below, with ten places for each of its bands.
start_survey() { "$PROGRAM" init "$1" --seed 7 --capacity 40; }

# Prints 600 pictures on the way down through four bands. Frame 7, which ranks well, is the only
# large one.
print_descent() {
  for frame in $(seq 600); do
    size=$((frame == 7 ? 200000 : 100 + frame))
    printf "%d %d %d\n%0${size}d" "$frame" $(((frame - 1) / 30)) "$size" "$frame"
  done
}
