#!/bin/sh
# The README's "Restarting" example is released by the steps that it gives, and keeps a pump resting.
. "$(dirname "$0")/support/app.sh"

readme_block Restarting stet >src/main.stet
grant=$(sed -n 's/.*`\(may edit [^`]*\)`.*/\1/p' "$package/README.md")
awk -v grant="  $grant" '{ print } /^limits / { print grant }' package.stet >granted
mv granted package.stet
stet accept
stet release

enter_empty_folder() { cd "$(mktemp -d "$folder/run.XXXXXX")"; }

expect_level() {
  printed=$("$program" "$1")
  expect_same "$printed" "pump: $2"
}

enter_empty_folder
expect_level on 80
expect_level off 0
expect_level on 0

# A save that's cut short or emptied stops a run, and is left as it was.
mv board.save whole
for size in $(($(wc -c <whole) - 1)) 40 0; do
  head -c "$size" whole >damaged
  cp damaged board.save
  if "$program" on >printed 2>error; then fail "a save of $size bytes was accepted"; fi
  expect_same "$(cat printed)" ""
  grep -q "isn't a whole save" error
  cmp damaged board.save
done

# Whichever of two runs at once goes first, the stop isn't forgotten.
for _ in $(seq 100); do
  enter_empty_folder
  expect_level on 80
  expect_level off 0 &
  printed=$("$program" on)
  wait $!
  [ "$printed" = "pump: 80" ] || expect_same "$printed" "pump: 0"
  expect_level on 0
done

# However many runs overlap, the pump that they all tell never starts again once it has stopped.
for _ in $(seq 20); do
  enter_empty_folder
  "$program" on >pump
  for wanted in on on on off on on off on; do "$program" $wanted >>pump & done
  wait
  "$program" on >>pump
  expect_same "$(grep -c . pump) $(uniq pump | tr '\n' ' ')" "10 pump: 80 pump: 0 "
done

# A run's turn lasts until the pump has been told, or its late 80 could follow another run's stop.
# To stall a run just there, the pump is a pipe that's already full, so that printing has to wait.
enter_empty_folder
mkfifo pump
{
  dd if=/dev/zero of=pump bs=4096 oflag=nonblock 2>/dev/null || true  # It fails once that's full.
  "$program" on
} >pump &
stalled=$!

# This block holds the pipe's other end, and only reads it at the last line.
{
  while [ ! -e board.save ] && kill -0 $stalled; do sleep 0.1; done

  # The first run has saved, but hasn't told the pump. A second run has to wait for it.
  "$program" off >stop &
  sleep 1
  early=$(cat stop)

  # Reading the pipe lets the first run finish, and then the second.
  told=$(tr -d '\0')
} <pump
wait
expect_same "$early" ""
expect_same "$told, $(cat stop)" "pump: 80, pump: 0"
