# Shared by the scripts that use strace. It has no #! line, so it isn't run as a test itself.

if ! strace -f --seccomp-bpf -o /dev/null -e trace=flock true 2> /dev/null; then
  echo "strace can't run here" > "$SKIP_FILE"
  exit 0
fi

nothing='NO METHOD meets its needs here'

# Plays a folder that refuses system calls, or says yes and does nothing, by having strace answer.
# Arguments: the fault, the application's one need, and the headline that it should get.
expect_advice() {
  mkdir -p share
  echo "{\"applications\": [{\"name\": \"App\", \"needs\": [\"$2\"]}]}" > needs.json
  strace -f --seccomp-bpf -o /dev/null -e trace="${1%%:*}" -e inject="$1" \
    "$PROGRAM" check share --needs needs.json > out || [ $? = 1 ]
  grep -qxF "== App: $3" out || { echo "with $1, expected '$3' in:"; cat out; exit 1; }
  [ -z "$(ls -A share)" ]
}
