# Runs the program with the arguments after $1, and saves what it prints in the files out and err.
# $1 lists the exit codes that it may have, as in 0,3. If cpu_seconds is set, it gets only that much
# processor time, which is a fair limit even on a busy machine.
expect_exit() {
  allowed=$1
  shift
  code=0
  (
    [ -z "${cpu_seconds:-}" ] || ulimit -t "$cpu_seconds"
    exec "$PROGRAM" "$@" > out 2> err
  ) || code=$?
  case ",$allowed," in
    *",$code,"*) ;;
    *) printf '%.200s: exit code %s: %s\n' "$*" "$code" "$(head -c 500 err)"; exit 1 ;;
  esac
}
