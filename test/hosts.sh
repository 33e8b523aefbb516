#!/bin/sh
# Builds a library that imports the package and passes its failures on, for each host language.
set -eu
. test/importer/project.sh
enter_project package empty

cat >importer.stet <<'END'
pub module

import handheld/eventqueue { EventQueue, LoadError }

export fn load_state(bytes: [u8]) -> Int fails LoadError {
  var queue = EventQueue<Int>.new()
  for event in 0..3 { _ = queue.add_timer(event) }
  queue.load(bytes, 0)
}
END

# Whatever any of the package's calls can fail with has to reach a host too.
stet doc handheld/eventqueue --quiet | sed -n 's/.*pub fn .* fails //p' | tr -s ' |' '\n' |
  sort -u >failures
grep -q LoadError failures
while read -r failure; do
  name=pass_$(echo "$failure" | tr A-Z a-z) type=eventqueue.$failure
  echo "export fn $name(take reason: $type) fails $type { fail reason }"
done <failures >>importer.stet

built=true
for language in c python js wasm rust go swift kotlin; do
  stet build --lib "$language" importer.stet -o "dist/$language" || built=false
done
$built

python3 -m zipfile -e dist/python/*.whl dist/site-packages
PYTHONPATH=dist/site-packages python3 -B - <<'END'
import stet_importer as importer

def outcome(state):
    try:
        return importer.load_state(state)
    except importer.LoadError as reason:
        return reason.name, str(reason)

def state_of(*numbers):
    return b"EVQ1" + b"".join(number.to_bytes(4, "little") for number in numbers)

four_timers = state_of(0, 4, 0) + bytes(4 * 8)
for state, expected in [
    (b"", ("not_a_save_state", "there's no save state at that offset")),
    (b"EVQ1", ("cut_short", "the save state is cut short")),
    (four_timers, ("too_many_timers", "the save state has more timers than this queue")),
    (state_of(0, 0, 1), ("damaged", "the save state is damaged")),
    (state_of(0, 0, 0), 16),
]:
    assert outcome(state) == expected, (state, outcome(state))
END
